// Where to Set the Filler finds the lowest setting that keeps light cans rare.
import widgets/tooltips
import ./copying { BrowserCopier, Copier }
import ./rules/target { Study }
import ./views/answer { Answer }
import ./views/comparison { Comparison }
import ./views/explorer { Explorer }
import ./views/heads { HeadFields }
import ./views/masthead { Masthead }
import ./views/method { Method }
import ./views/settings { CanFields, DialFields, LimitFields, MoneyFields }
import ./views/variation { Variation }
import ./worksheet

with Copier = BrowserCopier {}

view Page() {
  <Masthead/>
  <main>
    <Answer/>
    <section class="sheet" aria-label="Your sheet">
      <CanFields/>
      <HeadFields/>
      <DialFields/>
      <LimitFields/>
      <MoneyFields/>
    </section>
    <div class="findings">
      if worksheet.study is some(study) { <Findings study={study}/> }
      <Method/>
    </div>
  </main>
  <tooltips.Tooltips/>
}

view Findings(study: Study) {
  <Explorer study={study}/>
  if worksheet.machine is some(whole) and whole.size > 1 and worksheet.tally is some(tally) {
    <Comparison study={study} machine={whole} tally={tally}/>
  }
  if study.known_machine() is some(known) { <Variation study={study} machine={known}/> }
}
