import widgets/tooltips
import ./desk
import ./ui/tally_table { TallyTable }
import ./ui/verdict { Verdict }
import ./wording

view Page() {
  <main>
    <hgroup>
      <h1>{wording.case_name(desk.appeal)}</h1>
      <p>{desk.appeal.facts}</p>
    </hgroup>
    <Verdict/>
    <div><TallyTable/></div>
    <tooltips.Tooltips/>
  </main>
}
