// The fields that describe a belonging, with what it's worth as they're filled in.
import editing { Draft }
import ../../share/belongings { Belonging }
import ../../share/money { dollars }
import ../../share/terms { Category, Terms }
import ./layout { Field }
import ./typed { QuotingNotices }
import ./wording { wear_basis }

pub view BelongingFields(edit belonging: Draft<Belonging>, under: Terms) {
  <Field
    label="What it is"
    id="description"
    value={edit @belonging.description}
    autocomplete="off"
    required
  />
  <QuotingNotices/>
  <div class="field-row">
    <div>
      <label>
        "Category"
        <select value={edit @belonging.category} required>
          <option value="">"Choose one"</option>
          for category in Category.all { <option value={category.name}>{category.label}</option> }
        </select>
      </label>
    </div>
    <Field
      label="Price of one new, in dollars"
      inputmode="decimal"
      value={edit @belonging.price}
      required
    />
  </div>
  <div class="field-row">
    <Field label="How many" inputmode="numeric" value={edit @belonging.quantity} required/>
    <Field label="Age in years" inputmode="numeric" value={edit @belonging.years} required/>
    <Field label="and months" inputmode="numeric" value={edit @belonging.months} required/>
  </div>
  <p class="working">
    if @belonging.value() is some(typed) {
      <WearSentence belonging={typed} under={under}/>
    } else {
      "Fill these in to see what it's worth after wear."
    }
  </p>
}

pub view WearSentence(belonging: Belonging, under: Terms) {
  live cover = under.cover(belonging.category)

  "{dollars(belonging.replacement())} to replace, less {dollars(belonging.wear(@cover))} for wear "
  "({wear_basis(belonging, @cover)}), leaves "
  <strong>{dollars(belonging.value(under))}</strong>
  "."
}
