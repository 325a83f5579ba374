import widgets/toasts
import widgets/tooltips
import ./desk
import ./ui/law_report { LawReport }
import ./ui/reversals { Reversals }
import ./ui/tally_table { TallyTable }
import ./ui/verdict { Verdict }
import ./wording

view Page() {
  <main>
    <hgroup>
      <h1>{wording.case_name(desk.appeal)}</h1>
      <p>{desk.appeal.facts}</p>
    </hgroup>
    <Verdict/>
    <div class="counting">
      <div><TallyTable/></div>
      <Reversals/>
    </div>
    <LawReport/>
    <toasts.ToastList/>
    <tooltips.Tooltips/>
  </main>
}
