// The fields that describe an item, and those that set its conditions.
import editing { Draft }
import time { Date }
import ../../share/kinds { Kind }
import ../../src/item { Details, Terms }
import ./drawings { Drawing }
import ./layout { Field }

pub view DetailsFields(edit details: Draft<Details>) {
  <Field label="What is it?" value={edit @details.name} placeholder="Stretchy wrap sling" required/>
  <fieldset class="kinds">
    <legend>"What kind of thing?"</legend>
    for kind in Kind.all {
      <label>
        <input type="radio" value={kind.name} checked={edit @details.kind}/>
        <Drawing kind={kind}/>
        {kind.label}
      </label>
    }
  </fieldset>
  <div>
    <label>
      "Anything worth knowing?"
      <textarea
        value={edit @details.about}
        placeholder="The ages it suits, and any wear and tear"
      ></textarea>
    </label>
  </div>
}

// These are read by their names. They suggest the item's last conditions, if it has had any.
pub view TermsFields(today: Date, last: Terms? = none) {
  live suggested = if last is some(terms) and terms.back_by >= today {
    some(terms.back_by)
  } else {
    today.plus_months(3)
  }

  <div>
    <label>
      "Back with you by"
      <input name="back_by" type="date" value="{@suggested else today}" required/>
    </label>
  </div>
  <div>
    <label>
      <input
        name="may_pass_on"
        type="checkbox"
        role="switch"
        checked={last?.may_pass_on else true}
      />
      "It can be passed on"
    </label>
    <small class="muted">
      "If a borrower finishes early, they can hand it straight to another parent. Your date and your conditions go with it, and you'll always see who has it."
    </small>
  </div>
  <div>
    <label>
      "How should it be looked after?"
      <textarea
        name="care"
        value={last?.care else ""}
        placeholder="Wash at 30°, and no tumble dryer"
      ></textarea>
    </label>
  </div>
}
