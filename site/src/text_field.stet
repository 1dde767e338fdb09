// The field for a page's text. A writer drops a fact into it by typing "@", or with a button.
import browser
import editing { Draft }
import icons { Icon }
import text_search
import widgets/combobox
import widgets/dialog { Dialog }
import ../../share/catalog { KnownFact }
import ../../share/markup

pub view TextField(edit text: Draft<Text>, facts: [KnownFact]) {
  var caret = 0
  var is_picking = false
  live mention = combobox.word_at(@text.text(), @caret, "@")
  live offered = if @mention is some(typed) { matching(facts, typed.word) } else { [] }
  live list = combobox.choices(@offered, mode: :in_text, on.pick: complete_mention(value))

  fn insert(before: Str, fact: KnownFact, after: Str) {
    start = before + markup.reference_to(fact.name)
    @text.set(start + after)
    @caret = start.size
    Window.focus("page-text")
    Window.place_caret("page-text", start)
  }

  fn complete_mention(fact: KnownFact) {
    typed = copy (@mention else return)
    insert(typed.before, fact, typed.after)
  }

  // The field is asked for its selection, since a click moves that without telling the handlers.
  fn replace_selection(fact: KnownFact) {
    field = document.get_element_by_id("page-text")?.as<HTMLTextAreaElement>() else return
    whole = @text.text()
    before = String.slice(whole, 0, field.selection_start)
    after = String.slice(whole, field.selection_end, whole.utf16_size())
    @is_picking = false
    insert(before, fact, after)
  }

  <div class="stack text-field">
    <div class="row">
      <label for="page-text">"Text"</label>
      <button type="button" class="small end" on.click={@is_picking = true}>
        <Icon name={icons.at_sign}/>
        "Insert a fact"
      </button>
    </div>
    <textarea
      id="page-text"
      value={edit @text}
      aria-autocomplete="list"
      aria-controls={@list.id}
      aria-activedescendant={@list.active_id}
      on.input={
        @caret = event.selection?.1 else 0
        @list.start_over()
      }
      on.keydown={_ = @list.press(event)}
      on.keyup={@caret = event.selection?.1 else 0}
      on.blur={@list.close()}
    ></textarea>
    <combobox.Listbox list={@list} popup_label="Facts">
      view row(fact) { <Offer fact={fact}/> }
    </combobox.Listbox>
    <small class="muted">
      "Type " <kbd>"@"</kbd> " for a fact. Begin a line with " <kbd>"#"</kbd> " for a heading, "
      <kbd>"-"</kbd> " or " <kbd>"1."</kbd> " for a list, or " <kbd>">"</kbd> " for a callout."
    </small>
    if @is_picking {
      <FactPicker facts={facts} on.pick={replace_selection(value)} on.close={@is_picking = false}/>
    }
  </div>
}

view FactPicker(facts: [KnownFact], on.pick: KnownFact, on.close) {
  var search = ""

  // The dialog is inside the page's form, which Enter would send if no fact matched.
  <Dialog aria-label="Pick a fact" on.close={on.close()} on.keydown.enter.prevent={}>
    <h2>"Pick a fact"</h2>
    <combobox.Combobox
      aria-label="Find a fact"
      placeholder="Search by name or value"
      mode={:always_open}
      no_options="No fact matches."
      text={@search}
      options={matching(facts, @search)}
      on.input={@search = value}
      on.pick={on.pick(value)}
    >
      view row(fact) { <Offer fact={fact}/> }
    </combobox.Combobox>
  </Dialog>
}

view Offer(fact: KnownFact) {
  <span>{fact.name} " " <span class="fact">{fact.value}</span></span>
}

fn matching(facts: [KnownFact], search: Str) -> List<KnownFact> {
  facts.filter(fact => text_search.contains("{fact.name} {fact.value}", search))
}
