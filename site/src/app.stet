// Where to Set the Filler finds the lowest setting that keeps light cans rare.
import ./views/answer { Answer }
import ./views/explorer { Explorer }
import ./views/heads { HeadFields }
import ./views/settings { CanFields, DialFields, LimitFields, MoneyFields }
import ./worksheet

view Page() {
  <header class="masthead">
    <h1>"Where to Set the Filler"</h1>
  </header>
  <main>
    <Answer/>
    <section class="sheet" aria-label="Your sheet">
      <CanFields/>
      <HeadFields/>
      <DialFields/>
      <LimitFields/>
      <MoneyFields/>
    </section>
    <div class="findings">
      if worksheet.study is some(study) {
        <Explorer study={study}/>
      }
    </div>
  </main>
}
