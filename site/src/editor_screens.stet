// Writing a new page and editing a saved one, beside a preview.
import drafts
import editing { Draft }
import router
import ../../share/catalog { Catalog }
import ../../share/coincidences { keep_coincidences }
import ../../share/finder { Finder }
import ../../share/markup
import ../../share/reading
import ../../src/pages { Source, Supplies }
import ./layout { Field, Shell }
import ./prose { PageTitle, Prose }
import ./text_field { TextField }

view NewPageScreen() at "/pages/new" in Shell {
  live supplies = await Server.pages.supplies(none)
  var draft = Draft<Source>.blank()

  <title>"New page"</title>
  <form
    class="editor"
    edits={edit @draft}
    key="new"
    on.submit={
      id = await Server.pages.add(form)
      router.push("/pages/{id}")
    }
  >
    <EditorBar
      heading="New page"
      on.click={
        form.reset()
        router.push("/")
      }
    />
    <drafts.Autosave name="page"/>
    <PageFields source={edit @draft} supplies={@supplies}/>
  </form>
}

view EditPageScreen(id: Text) at "/pages/{id}/edit" in Shell {
  live supplies = await Server.pages.supplies(id)
  live saved = await Server.pages.source(id)
  var draft = Draft.of(@saved)

  <title>"Editing {@saved.title}"</title>
  <form
    class="editor"
    edits={edit @draft}
    key={id}
    on.submit={
      await Server.pages.update(id, form)
      router.push("/pages/{id}")
    }
  >
    <EditorBar
      heading="Edit page"
      on.click={
        form.reset()
        router.push("/pages/{id}")
      }
    />
    <drafts.Autosave name="page"/>
    <PageFields source={edit @draft} supplies={@supplies}/>
  </form>
}

// The caller handles a click on Cancel.
view EditorBar(heading: Str, ...button) {
  <div class="row">
    <h1>{heading}</h1>
    <button type="button" class="ghost end" ...>"Cancel"</button>
    <button class="primary">"Save page"</button>
  </div>
}

view PageFields(edit source: Draft<Source>, supplies: Supplies) {
  <div class="columns">
    <Field label="Title" value={edit @source.title} required autocomplete="off"/>
    <Field
      label="Chapter"
      value={edit @source.chapter}
      list="chapters"
      placeholder="Pick one, or start another"
      required
      autocomplete="off"
    />
  </div>
  <datalist id="chapters">
    for chapter in supplies.chapters { <option value={chapter}></option> }
  </datalist>
  <div class="columns">
    <TextField text={edit @source.text} facts={supplies.facts}/>
    <Preview title={@source.title.text()} text={@source.text.text()} supplies={supplies}/>
  </div>
}

// It marks a hand-typed copy as soon as it's typed, which is the cheapest time to catch one.
view Preview(title: Str, text: Str, supplies: Supplies) {
  live searcher = Finder(Catalog(supplies.facts))
  live parsed = markup.parse_page(title, text, @searcher.facts)
  live lines = keep_coincidences(supplies.saved_lines, @parsed.lines, @searcher.facts)
  live copies = @searcher.search(@lines)?.copies
  live shown = reading.show(@lines, @searcher.facts, @copies else [])

  <div class="card stack preview" role="region" aria-label="Preview">
    <small class="muted">"Preview"</small>
    if @parsed.unknown_names.first() is some(name) {
      <p class="alert warning">"There's no fact called “{name}”."</p>
    }
    if @copies is none {
      <p class="alert warning">
        "This page is too dense with facts' values to be searched for copies."
      </p>
    }
    <PageTitle lines={@shown}/>
    <Prose lines={@shown}/>
    if @copies is some(copies) and copies.any(found => not found.is_coincidence) {
      <small class="muted">
        "The underlined words look like facts. Insert the fact instead, and they'll stay right."
      </small>
    }
  </div>
}
