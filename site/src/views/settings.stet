// The parts of the sheet that aren't sample weights.
import ../rules/cost { Unit }
import ../rules/reading
import ../rules/sheet { Currency, Field }
import ../rules/sureness { Sureness }
import ../worksheet

pub view CanFields() {
  <fieldset>
    <legend>"The can"</legend>
    <label class="product">
      "Product"
      <input value={worksheet.current.product} on.input={worksheet.set_product(value)}/>
    </label>
    <div class="entry whole-row printed">
      <span>"Product"</span>
      <p>{worksheet.current.product}</p>
    </div>
    <label>
      "Weigh in"
      <select value={worksheet.unit} on.change={worksheet.set_unit(value)}>
        for unit in Unit.all { <option value={unit.name}>{unit.name}</option> }
      </select>
    </label>
    <Entry field={:label} unit={worksheet.unit.symbol}/>
    <Entry field={:light_share} unit="%"/>
    <label>
      "How sure"
      <select value={worksheet.current.sureness} on.change={worksheet.set_sureness(value)}>
        for choice in Sureness.all { <option value={choice.name}>{choice.title}</option> }
      </select>
    </label>
  </fieldset>
}

pub view DialFields() {
  <fieldset>
    <legend>"The dial"</legend>
    for field in [Field.sampled_at, :step, :lowest, :highest] {
      <Entry field={field} unit={worksheet.unit.symbol}/>
    }
  </fieldset>
}

pub view LimitFields() {
  <fieldset>
    <legend>"More limits"</legend>
    <p class="small-print">"Leave blank any weight or share that you don't work to."</p>
    <Entry field={:floor} unit={worksheet.unit.symbol}/>
    <Entry field={:floor_share} unit="%"/>
    <Entry field={:ceiling} unit={worksheet.unit.symbol}/>
    <Entry field={:ceiling_share} unit="%"/>
    <Entry field={:head_share} unit="%"/>
    <Entry field={:min_samples} unit="cans"/>
    <label class="whole-row">
      <input
        type="checkbox"
        checked={worksheet.current.needs_average}
        on.change={worksheet.set_needs_average(checked)}
      />
      "The average can must reach the label weight"
    </label>
  </fieldset>
}

pub view MoneyFields() {
  live currency = worksheet.current.currency

  <fieldset>
    <legend>"The money"</legend>
    <Entry field={:cans_a_year} unit="cans"/>
    <Entry field={:price} unit="{@currency.symbol}/{worksheet.unit.bulk_symbol}"/>
    <label>
      "Currency"
      <select value={@currency} on.change={worksheet.set_currency(value)}>
        for choice in Currency.all {
          <option value={choice.name}>"{choice.symbol} {choice.name}"</option>
        }
      </select>
    </label>
  </fieldset>
}

view Entry(field: Field, unit: Str) {
  live problem = reading.problem(worksheet.current, field)

  <div class="entry">
    <label for="field-{field.name}">{field.title}</label>
    <span class="input">
      <input
        id="field-{field.name}"
        inputmode="decimal"
        autocomplete="off"
        placeholder={if @problem is some(:missing) { "Needed" } else { "" }}
        aria-invalid={@problem is some(:wrong(_))}
        aria-describedby="unit-{field.name} problem-{field.name}"
        value={worksheet.current.entry(field)}
        on.input={worksheet.set_entry(field, value)}
      />
      <span id="unit-{field.name}">{unit}</span>
    </span>
    if @problem is some(:wrong(reason)) {
      <small id="problem-{field.name}" class="danger">{reason}</small>
    }
  </div>
}
