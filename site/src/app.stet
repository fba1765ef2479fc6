// Where to Set the Filler finds the lowest setting that keeps light cans rare.
import ./views/answer { Answer }
import ./views/heads { HeadFields }
import ./views/settings { CanFields, DialFields, LimitFields, MoneyFields }

view Page() {
  <header class="masthead">
    <h1>"Where to Set the Filler"</h1>
  </header>
  <main>
    <Answer/>
    <section class="sheet" aria-label="Your sheet">
      <CanFields/>
      <HeadFields/>
      <DialFields/>
      <LimitFields/>
      <MoneyFields/>
    </section>
  </main>
}
