// Where to Set the Filler finds the lowest setting that keeps light cans rare.
import widgets/tooltips
import ./copying { BrowserCopier, Copier }
import ./rules/findings { Findings }
import ./rules/reading
import ./tally { Tally }
import ./views/answer { Answer }
import ./views/comparison { Comparison }
import ./views/explorer { Explorer }
import ./views/heads { HeadFields }
import ./views/masthead { Masthead }
import ./views/method { Method }
import ./views/settings { CanFields, DialFields, LimitFields, MoneyFields }
import ./views/variation { Variation }
import ./wording
import ./worksheet

with Copier = BrowserCopier {}

// The views that show these are handed them, and never read worksheet.stet, which is for the ones
// that edit the sheet. The findings take long, so they follow just the study, and typing a price or
// a product's name doesn't work them out again.
live study = reading.study(worksheet.current)
live findings: Findings? = Findings.of(try @study)
live tally: Tally? = Tally.of(worksheet.current, try @study?.label)

live target: Text? =
  wording.on_dial(try @findings?.runs?.at_target?.setting, try @study?.dial, worksheet.unit)

view Page() {
  <Masthead target={@target}/>
  <main>
    <Answer findings={@findings} tally={@tally} to_do={reading.blocking_fields(worksheet.current)}/>
    <section class="sheet" aria-label="Your sheet">
      <CanFields/>
      <HeadFields/>
      <DialFields/>
      <LimitFields/>
      <MoneyFields/>
    </section>
    <div class="findings">
      if @findings is some(findings) and @tally is some(tally) {
        <Panels findings={findings} tally={tally} product={worksheet.current.product}/>
      }
      <Method/>
    </div>
  </main>
  <tooltips.Tooltips/>
}

view Panels(findings: Findings, tally: Tally, product: Str) {
  <Explorer findings={findings} tally={tally} product={product}/>
  if findings.runs is some(runs) and runs.machine.size > 1 {
    <Comparison study={findings.study} runs={runs} tally={tally}/>
  }
  if findings.known_machine is some(known) {
    <Variation study={findings.study} machine={known} runs={findings.runs} tally={tally}/>
  }
}
