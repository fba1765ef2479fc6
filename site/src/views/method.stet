// What the figures rest on, for whoever has to defend them.
pub view Method() {
  <section class="panel method">
    <header><h2>"How it's worked out"</h2></header>
    <ol>
      <li>
        <b>"A curve for each head. "</b>
        "It's a bell curve, with the average of that head's samples and their standard deviation, "
        "which is called its scatter here."
      </li>
      <li>
        <b>"Head by head, then together. "</b>
        "Each head's share of light cans comes from its own curve. The machine's share is their "
        "average, as every head is taken to fill the same number of cans."
      </li>
      <li>
        <b>"Every step of the dial. "</b>
        "Turning the dial is taken to move all the heads by that much. The target is the lowest "
        "step that meets all of your limits."
      </li>
    </ol>
    <p class="note">
      "A few cans give only a rough curve, above all in its tails, and no margin is added for that. "
      "Weigh again after you turn the dial. Your sheet stays in this browser."
    </p>
  </section>
}
