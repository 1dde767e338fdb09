// Draws the title and the body of a page.
import ../../share/reading { Mention, Run, ShownLine }

pub view PageTitle(lines: [ShownLine]) {
  if lines.first() is some(line) and line.style == :title { <h1><Runs runs={line.runs}/></h1> }
}

pub view Prose(lines: [ShownLine]) {
  <div class="prose">
    for i, block in blocks(lines) key i {
      first = block.first() else continue
      match first.style {
        :title => continue
        :paragraph => <p><Runs runs={first.runs}/></p>
        :heading => <h2><Runs runs={first.runs}/></h2>
        :callout => <blockquote><Runs runs={first.runs}/></blockquote>
        :bullet => <ul><Items lines={block}/></ul>
        :step(number) => <ol start={number}><Items lines={block}/></ol>
      }
    }
  </div>
}

// The items of a list share a block, and any other line has its own.
fn blocks(lines: [ShownLine]) -> List<List<ShownLine>> {
  var grouped = List<List<ShownLine>>()
  for i, line in lines {
    goes_on =
      (lines.get(i - 1)?.style, line.style) is (some(:bullet), :bullet) | (some(:step(_)), :step(_))
    if goes_on and edit grouped.last() is some(block) {
      block.push(line)
    } else {
      grouped.push([line])
    }
  }

  grouped
}

view Items(lines: [ShownLine]) {
  for i, line in lines key i { <li><Runs runs={line.runs}/></li> }
}

view Runs(runs: [Run]) {
  for i, run in runs key i {
    match run {
      :plain(text) => "{text}"
      :hand_typed(mention) => <HandTyped mention={mention}/>
      :fact(mention) => <a
        class="fact"
        href="/facts/{mention.fact_id}"
        data-tip={mention.fact_name}
      >
        {mention.text}
      </a>
    }
  }
}

view HandTyped(mention: Mention) {
  live kind = if mention.is_outdated { "A former value" } else { "A hand-typed copy" }

  <mark class.outdated={mention.is_outdated} data-tip="{@kind} of {mention.fact_name}">
    {mention.text}
  </mark>
}
