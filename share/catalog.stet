// The facts, as a page's text needs them.
import ./numbers { Kind }
import ./texts

pub data KnownFact {
  key id: Text,
  name: Text,
  kind: Kind = :text,
  value: Text,
  former_values: List<Text> = [],
  spellings: List<Text> = [],  // of the present value
  former_spellings: List<Text> = [],
}

// The ways of writing it that are right for now.
pub fn KnownFact.present(self) -> List<Text> {
  claim result.has(@value) and every spelling in @spellings { result.has(spelling) }
  claim every text in result { text == @value or @spellings.has(text) }

  [@value] + @spellings
}

pub fn KnownFact.former(self) -> List<Text> {
  claim every text: Text {
    result.has(text) == (@former_values.has(text) or @former_spellings.has(text))
  }

  @former_values + @former_spellings
}

pub type Catalog { pub readonly facts: Map<Text, KnownFact>, ids_by_name: Map<Text, Text> }
  claim every id, fact in @facts { fact.id == id }
  claim every _, id in @ids_by_name { @facts.has(id) }

pub fn Catalog.new(facts: [KnownFact]) -> Catalog {
  claim every fact in facts { result.facts.has(fact.id) }
  claim every _, fact in result.facts { facts.has(fact) }

  Catalog {
    facts: Map.of(facts, fact => (fact.id, fact)),
    ids_by_name: Map.of(facts, fact => (texts.name_key(fact.name), fact.id)),
  }
}

pub fn Catalog.fact(self, id: Str) -> read KnownFact {
  from self

  @facts.get(id) else panic("a page only refers to facts that exist")
}

pub fn Catalog.id_of(self, name: Str) -> Text? { @ids_by_name.get(texts.name_key(name)) }
