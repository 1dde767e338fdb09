// What the server saves, and the rules that it follows. Rows are held in memory, and each change is
// synced to a log on disk before the reply is sent.
part access

import calls
import extra/text_order
import server/backend { Staff, User }
import server/members
import server/saved_state
import server/store
import ../share/body { Line }
import ../share/catalog { Catalog, KnownFact }
import ../share/numbers { Kind }
import ../share/texts { Chapter, FactName, FactNote, FactValue, Spellings, max_listed_pages }
import ./roles { Role }
import ./search_limits

// A form shows the message that follows each `where`.
pub type UserName = Text
  where not it.is_blank() and it.char_count() <= 100, "Enter a name of up to 100 characters."

// One of the values that a fact has had.
pub data Wording { value: FactValue, author_id: Text, since: Moment }

pub data Fact {
  name: FactName,
  note: FactNote,
  owner_id: Text,
  current: Wording,
  former: List<Wording> = [],  // oldest first

  // Its values from before the handbook, in the order that they were added, which is their `since`.
  earlier: List<Wording> = [],

  // By value, so that a fact which returns to one has its spellings again.
  spellings: Map<Text, Spellings> = Map(),
  kind: Kind = :text,
}

// The newest comes first, and those from before the handbook come last.
pub fn Fact.history(self) -> List<Wording> { [@current] + @former.reversed() + @earlier }

pub fn Fact.has_had(self, value: Str) -> Bool { @history().any(it => it.value == value) }

pub fn Fact.spellings_of(self, value: Str) -> List<Text> {
  (@spellings.get(value) else []).map(spelling => Text(spelling))
}

pub fn Fact.reword(edit self, take wording: Wording) {
  if wording.value != @current.value { @former.push(replace(edit @current, wording)) }
}

pub data FactIndexes { name: store.Index<Text> }

pub FactIndexes is store.Indexes<Text, Fact> {
  fn add_keys(edit self, _id: Text, fact: Fact) { @name.add_unique(texts.name_key(fact.name)) }
}

pub data Page {
  chapter: Chapter,
  lines: List<Line>,  // The first is the title.
  revision: Int = 1,
  editor_id: Text,
  edited_at: Moment,
}

pub fn Page.listed_title(self, facts: Catalog) -> Text { @lines[0].opening(facts) }

// A page is listed under each fact that it refers to.
pub data PageIndexes { fact: store.Index<Text> }

pub PageIndexes is store.Indexes<Text, Page> {
  fn add_keys(edit self, _id: Text, page: Page) {
    claim every used in body.references(page.lines) { @fact.has(used) }
    claim every id: Text {
      @fact.has(id) == ((old @fact).has(id) or body.refers_to(page.lines, id))
    }

    spec var added = List<Text>()
    for fact_id in body.references(page.lines) {
      invariant every id: Text { @fact.has(id) == ((old @fact).has(id) or added.has(id)) }

      spec added = added + [fact_id]
      @fact.add(fact_id)
    }

    prove added == body.references(page.lines)
  }
}

// The handbook's tables are private, so other modules have to get their rows from access.stet.
pub type State {
  // By user id. Show these to others, and not email addresses.
  pub names: store.Table<Text, UserName> = store.Table(),

  // By id. `max_history` has them count their edits.
  facts: store.Table<Text, Fact, store.InMemory, FactIndexes> = store.Table.new(max_history: 1),
  pages: store.Table<Text, Page, store.InMemory, PageIndexes> = store.Table.new(max_history: 1),
  earlier_pages: store.Table<(Text, Int), Page> = store.Table(),  // by id and revision
}

pub State is store.Tables

pub fn State.add_fact(edit self, id: Str, take fact: Fact) { @facts.insert(id, fact) }
pub fn State.put_fact(edit self, id: Str, take fact: Fact) { @facts.put(id, fact) }
pub fn State.remove_fact(edit self, id: Str) { @facts.remove(id) }
pub fn State.add_page(edit self, id: Str, take page: Page) { @pages.insert(id, page) }
pub fn State.put_page(edit self, id: Str, take page: Page) { @pages.put(id, page) }

pub fn State.remove_page(edit self, id: Str) {
  @pages.remove(id)
  for key in @earlier_pages.all().under(id).keys() { @earlier_pages.remove(key) }
}

const kept_versions = 100

// Saves `page` as the next version of the one that it replaces.
pub fn State.revise_page(edit self, tx: saved_state.Tx, id: Str, page: Page) {
  replaced = @pages.get(id) else panic("only a saved page is revised")
  @earlier_pages.remove((id, replaced.revision - kept_versions))
  @earlier_pages.put((id, replaced.revision), replaced)
  @pages.put(id, Page {
    ..page,
    revision: replaced.revision + 1,
    editor_id: tx.user_id,
    edited_at: tx.now,
  })
}

pub const database = saved_state.Database<State>.new()

// Users sign in with an email address that they've shown is theirs. Their session is in a cookie.
pub const store_options: saved_state.Options = saved_state.Options {
  members: members.Options {
    token_transport: :cookie,
    names: :confirmed_emails,
    // So that an admin who leaves can be removed by another.
    top_role: Role.admin.rank(),
  },

  // One press can save two versions each of 200 pages, which may be full of references.
  max_change_bytes: 128 << 20,
}

pub State is saved_state.Stored {
  keeps_members = true
  keeps_jobs = true
  staff_role = Role.admin.rank()  // The lowest rank for an export that takes `Staff`.

  // This runs after every change, whichever mutation, job or sign-up made it. If a rule is broken,
  // nothing is saved.
  fn rules(before: State, after: State, edit tx: saved_state.Tx) {
    State { names, facts, pages, earlier_pages } = after
    by_admin = tx.role >= Role.admin.rank()
    by_writer = tx.role >= Role.writer.rank()

    only_own_name = names.all_changes(before.names, (member_id, _, _) => member_id == tx.user_id)
    kept_names =
      tx.keeps_rule("only an admin can set someone else's name", only_own_name or by_admin)
    proved require kept_names

    // This isn't an invariant, since a handbook that was saved with namesakes still has to start.
    no_new_namesakes = names.all_changes(before.names, (id, old_name, new_name) => {
      name = new_name else return true
      (old_name is some(had) and texts.visible_key(had) == texts.visible_key(name))
        or not after.is_anyone_else_called(id, name)
    })

    kept_apart = tx.keeps_rule("nobody gets a name that someone else has", no_new_namesakes)
    proved require kept_apart

    only_own_facts =
      facts.all_old_rows(before.facts, fact => by_admin or fact.owner_id == tx.user_id)
    kept_owners = tx.keeps_rule("only its owner or an admin can change a fact", only_own_facts)
    proved require kept_owners

    writers_add_facts =
      facts.all_changes(before.facts, (_, old_fact, _) => by_writer or old_fact is not none)
    kept_adders = tx.keeps_rule("only a writer can add a fact", writers_add_facts)
    proved require kept_adders

    values_are_kept = facts.all_changes(before.facts, (_, old_fact, new_fact) => {
      (some(earlier), some(later)) = (old_fact, new_fact) else return true
      later.remembers(earlier)
    })

    kept_values = tx.keeps_rule("a fact never forgets a value", values_are_kept)
    proved require kept_values

    writers_write = pages.all_changes(before.pages, (_, _, _) => by_writer)
      and earlier_pages.all_changes(before.earlier_pages, (_, _, _) => by_writer)
    kept_writers = tx.keeps_rule("only a writer can add, change or delete a page", writers_write)
    proved require kept_writers

    // Marking a coincidence saves no version, so nobody could see or undo what else it changed.
    edits_are_versions = pages.all_changes(before.pages, (id, old_page, new_page) => {
      (some(earlier), some(later)) = (old_page, new_page) else return true
      if later.revision == earlier.revision {
        later.chapter == earlier.chapter and body.are_worded_alike(earlier.lines, later.lines)
      } else {
        later.revision > earlier.revision and earlier_pages.get((id, earlier.revision)) == earlier
      }
    })

    kept_edits = tx.keeps_rule("a page's wording only changes in a new version", edits_are_versions)
    proved require kept_edits

    // The rule above would still let a later change rewrite or erase the version that was saved.
    history_stays = earlier_pages.all_changes(before.earlier_pages, (place, _, new_version) => {
      (id, revision) = place
      match new_version {
        some(version) => before.pages.get(id) == version and version.revision == revision
        none => if pages.get(id) is some(page) {
          revision < page.revision - kept_versions
        } else {
          true
        }
      }
    })

    kept_history =
      tx.keeps_rule("an earlier version stays as it was until it's too old", history_stays)
    proved require kept_history

    // So no mutation ever trips the invariant on references, which would give its caller a 500.
    if not tx.skips_proof {
      proved require if before.is_valid() { after.is_valid() }
    }
  }

  // These hold for all the rows, and a release tests them on those that it starts with.
  fn invariants(before: State, after: State, edit checks: saved_state.Checks) {
    State { names, facts, pages, .. } = after

    owners_exist = facts.all_new_values(before.facts, fact => fact.owner_id, id => names.has(id))
      and names.all_changes(
        before.names,
        (id, _, _) => names.has(id) or after.fact_owned_by(id) is none,
      )
    kept_accounts = checks.keeps_rule("a fact's owner has an account", owners_exist)
    proved require kept_accounts

    used_facts_stay = facts.all_changes(
      before.facts,
      (id, _, _) => facts.has(id) or pages.count_by(it => it.fact, id) == 0,
    )
    kept_used_facts =
      checks.keeps_rule("a fact isn't deleted while a page uses it", used_facts_stay)
    proved require kept_used_facts

    facts_exist = pages.all_changes(before.pages, (_, _, new_page) => {
      page = new_page else return true
      page.lines.all(line => line.pieces.all(piece => if piece is :reference(id) {
        facts.has(id)
      } else {
        true
      }))
    })

    checks.guard_rule("a page only refers to facts that exist", facts_exist)
    proved require if before.is_valid() and checks.have_passed() { after.is_valid() }
  }
}

// No page refers to a missing fact. This doesn't go through the index or `body.references`.
pub spec fn State.is_valid(self) -> Bool {
  every id: Text {
    if @pages.row(id) is some(page) {
      every fact_id: Text {
        if body.refers_to(page.lines, fact_id) { @facts.row(fact_id) is not none }
      }
    }
  }
}

pub proof fn new_state_is_valid() { claim State {}.is_valid() }

// Showing a page looks up each reference in the catalog, and would panic if one weren't there.
pub proof fn catalog_has_every_reference(db: State, known: Catalog, id: Text) {
  require db.is_valid() and db.is_catalog(known)
  claim if db.saved_page(id) is some(page) {
    every line in page.lines { body.are_known(line.pieces, known) }
  }
}

fn Fact.remembers(self, before: Fact) -> Bool {
  @earlier.starts_with(before.earlier)
    and if @current == before.current {
      @former == before.former
    } else {
      @former == before.former + [before.current]
    }
}

fn State.fact_owned_by(self, person_id: Str) -> Fact? {
  @facts.all().values().first_where(fact => fact.owner_id == person_id)
}

pub fn State.is_anyone_else_called(self, person_id: Str, name: Str) -> Bool {
  claim result == any id: Text {
    id != person_id
      and @names.row(id) is some(theirs)
      and texts.visible_key(theirs) == texts.visible_key(name)
  }

  wanted = texts.visible_key(name)
  @names.all().to_map().any((id, theirs) => id != person_id and texts.visible_key(theirs) == wanted)
}
