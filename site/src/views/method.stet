// What the figures rest on, for whoever has to defend them.
pub view Method() {
  <section class="panel method">
    <header><h2>"How it's worked out"</h2></header>
    <ol>
      <li>
        <b>"A curve for each head. "</b>
        "It's a bell curve, with the average of that head's samples and their standard deviation, "
        "which is called its scatter here."
      </li>
      <li>
        <b>"Head by head, then together. "</b>
        "Each head's share of light cans comes from its own curve. The machine's share is their "
        "average, as every head is taken to fill the same number of cans."
      </li>
      <li>
        <b>"Every step of the dial. "</b>
        "Turning the dial is taken to move all the heads by that much. The target is the lowest "
        "step that meets all of your limits."
      </li>
      <li>
        <b>"A margin for luck. "</b>
        "At 90% or 95%, each head is judged as if its samples had flattered it, and the more so the "
        "fewer they are. Heads are seldom all unlucky together, so the machine takes less than the "
        "sum of their margins. These cautious figures decide every setting. The curves and the "
        "cost of a given setting stay best guesses."
      </li>
      <li>
        <b>"Where to weigh more. "</b>
        "More cans need less margin. A forecast supposes that 20 more would have the same average "
        "and scatter. Real ones may not, so the target rests only on the cans that you weighed."
      </li>
      <li>
        <b>"A worst head by luck. "</b>
        "Even identical heads nearly always have a worst one. You're told to weigh again first, "
        "unless its average or its scatter stands out by three times what luck typically gives."
      </li>
    </ol>
    <p class="small-print">
      "A few cans give only a rough curve, above all in its tails, and Best guess adds no margin for "
      "that. The 90% or 95% is approximate, and is for each limit alone, not for all of them at once. "
      "It assumes bell curves, and no drift in the machine. "
      "Weigh again after you turn the dial. Your sheet stays in this browser."
    </p>
  </section>
}
