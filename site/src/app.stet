import widgets/toasts
import widgets/tooltips
import ./desk
import ./ui/reversals { Reversals }
import ./ui/tally_table { TallyTable }
import ./ui/verdict { Verdict }
import ./wording

view Page() {
  <main>
    <hgroup>
      <h1>{wording.case_name(desk.appeal)}</h1>
      <p>{desk.appeal.facts}</p>
    </hgroup>
    <Verdict/>
    <div class="counting">
      <div class="counting-table"><TallyTable/></div>
      <div class="counting-side"><Reversals/></div>
    </div>
    <toasts.ToastList/>
    <tooltips.Tooltips/>
  </main>
}
