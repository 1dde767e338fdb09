// The dialogs that add a fact and change one.
import editing { Draft }
import widgets/dialog { Dialog }
import widgets/toasts
import ../../share/numbers { Kind }
import ../../src/facts { FactSheet }
import ./layout { DialogButtons, Field }

pub view NewFactDialog(my_id: Text, on.close) {
  live owners = Server.facts.possible_owners()

  <Dialog aria-label="Add a fact" on.close={on.close()}>
    <hgroup>
      <h2>"Add a fact"</h2><p>"Only its owner and admins will be able to change it."</p>
    </hgroup>
    // allow(unchecked-edit): This only adds a fact, and suggests the writer as its owner.
    <form
      on.submit={
        _ = await Server.facts.add(form)
        toasts.show("The fact has been added.", kind: :success)
        on.close()
      }
    >
      <Field
        label="Fact name"
        name="name"
        placeholder="Front desk number"
        required
        autocomplete="off"
      />
      <Field label="Value" name="value" placeholder="555-0142" required autocomplete="off"/>
      <KindField name="kind" value="text"/>
      if @owners is some(owners) {
        <label>
          "Owner"
          <select name="owner_id" value={my_id}>
            for owner in owners { <option value={owner.id}>{owner.name}</option> }
          </select>
        </label>
      }
      <Field label="Note (optional)" name="note" autocomplete="off"/>
      <DialogButtons accept="Add fact" on.cancel={on.close()}/>
    </form>
  </Dialog>
}

pub view ValueDialog(sheet: FactSheet, on.close) {
  var draft = Draft.of(sheet.value)

  <Dialog aria-label="Change the value" on.close={on.close()}>
    <h2>"Change “{sheet.fact.name}”"</h2>
    <form
      edits={edit @draft}
      key={sheet.fact.id}
      on.submit={
        await Server.facts.set_value(sheet.fact.id, form)
        on.close()
      }
    >
      <Field label="New value" value={edit @draft} required autofocus autocomplete="off"/>
      <p class="muted">"Every page that uses this fact shows the new value at once."</p>
      <DialogButtons accept="Save" on.cancel={on.close()}/>
    </form>
  </Dialog>
}

pub view EarlierValueDialog(sheet: FactSheet, on.close) {
  <Dialog aria-label="Add an earlier value" on.close={on.close()}>
    <hgroup>
      <h2>"Add an earlier value"</h2>
      <p>"What was “{sheet.fact.name}” before the handbook knew it?"</p>
    </hgroup>
    <form
      on.submit={
        await Server.facts.add_earlier_value(sheet.fact.id, form)
        on.close()
      }
    >
      <Field label="Earlier value" name="value" required autofocus autocomplete="off"/>
      <p class="muted">"The finder will list its copies as out of date. It can't be removed."</p>
      <DialogButtons accept="Add value" on.cancel={on.close()}/>
    </form>
  </Dialog>
}

pub view SpellingDialog(fact_id: Text, value: Text, on.close) {
  <Dialog aria-label="Add a spelling" on.close={on.close()}>
    <hgroup>
      <h2>"Add a spelling"</h2><p>"How else do people write “{value}”?"</p>
    </hgroup>
    <form
      on.submit={
        await Server.facts.add_spelling(fact_id, value, form)
        on.close()
      }
    >
      <Field label="Spelling" name="spelling" required autofocus autocomplete="off"/>
      <p class="muted">"The finder will look for it too. It goes out of date with this value."</p>
      <DialogButtons accept="Add spelling" on.cancel={on.close()}/>
    </form>
  </Dialog>
}

pub view DetailsDialog(sheet: FactSheet, on.close) {
  live owners = Server.facts.possible_owners()
  var draft = Draft.of(sheet.details)

  <Dialog aria-label="Details" on.close={on.close()}>
    <hgroup>
      <h2>"Edit details"</h2><p>"Pages that use this fact follow a new name."</p>
    </hgroup>
    <form
      edits={edit @draft}
      key={sheet.fact.id}
      on.submit={
        await Server.facts.set_details(sheet.fact.id, form)
        on.close()
      }
    >
      <Field label="Fact name" value={edit @draft.name} required autocomplete="off"/>
      <KindField value={edit @draft.kind}/>
      <label>
        "Owner"
        <select value={edit @draft.owner_id}>
          // The present owner is offered even if they've left, so that the rest can be edited.
          <option value={sheet.details.owner_id}>{sheet.fact.owner}</option>
          for owner in (@owners else []) if owner.id != sheet.details.owner_id {
            <option value={owner.id}>{owner.name}</option>
          }
        </select>
      </label>
      <Field label="Note (optional)" value={edit @draft.note} autocomplete="off"/>
      <DialogButtons accept="Save" on.cancel={on.close()}/>
    </form>
  </Dialog>
}

pub table kind_label(kind: Kind) -> Str {
  :text  => "Text"
  :phone => "Phone number"
  :price => "Price"
}

view KindField(...select) {
  <div>
    <label>
      "Kind"
      <select ...>
        for kind in Kind.all { <option value={kind.name}>{kind_label(kind)}</option> }
      </select>
    </label>
    <small class="muted">"A phone number or a price is found however it's written."</small>
  </div>
}
