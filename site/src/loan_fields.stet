// The fields with which two parents arrange a loan.
import time { Date }
import ./wording

pub view UntilField(latest: Date, today: Date, ...input) {
  <div>
    <label>"Until when?" <input name="until" type="date" required .../></label>
    <small class="muted">"The latest you can have is {wording.day(latest, today)}."</small>
  </div>
}

pub view MessageField(label: Str, ...textarea) {
  <div><label>{label} <textarea ...></textarea></label></div>
}

pub view HandoverField(...textarea) {
  <MessageField
    label="When will you hand it over?"
    placeholder="I'll bring it to the next class"
    ...
  />
}
