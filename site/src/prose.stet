// Draws the title and the body of a page.
import ../../share/reading { Mention, Run, ShownLine }

pub view PageTitle(lines: [ShownLine]) {
  if lines.first() is some(line) and line.style == :title { <h1><Runs runs={line.runs}/></h1> }
}

pub view Prose(lines: [ShownLine]) {
  <div class="prose">
    for i, block in blocks(lines) key i {
      first = block.first() else continue
      match first.style {
        :title => continue
        :paragraph => <p><Runs runs={first.runs}/></p>
        :heading => <h2><Runs runs={first.runs}/></h2>
        :callout => <blockquote><Runs runs={first.runs}/></blockquote>
        :bullet => <ul><Items lines={block}/></ul>
        :step(number) => <ol start={number}><Items lines={block}/></ol>
      }
    }
  </div>
}

// The items of a list share a block, and any other line has its own.
fn blocks(lines: [ShownLine]) -> List<List<ShownLine>> {
  var grouped = List<List<ShownLine>>()
  for line in lines {
    if edit grouped.last() is some(block) and goes_on(block, line) {
      block.push(line)
    } else {
      grouped.push([line])
    }
  }

  grouped
}

// A browser numbers a list's steps itself, so a step that's out of turn has to start another list.
// A writer can still begin every step with "1.", and have them counted.
fn goes_on(block: [ShownLine], line: ShownLine) -> Bool {
  match (block[0].style, line.style) {
    (:bullet, :bullet) => true
    (_, :step(1)) => block.last()?.style == line.style
    (:step(first), :step(number)) => number == first + block.size
    else => false
  }
}

view Items(lines: [ShownLine]) {
  for i, line in lines key i { <li><Runs runs={line.runs}/></li> }
}

view Runs(runs: [Run]) {
  for i, run in runs key i {
    match run {
      :plain(text) => "{text}"
      :hand_typed(mention) => <HandTyped mention={mention}/>
      :fact(mention) => <a
        class="fact"
        href="/facts/{mention.fact_id}"
        data-tip={mention.fact_name}
      >
        {mention.text}
      </a>
    }
  }
}

view HandTyped(mention: Mention) {
  live kind = if mention.is_outdated { "A former value" } else { "A hand-typed copy" }

  <mark tabindex="0" class.outdated={mention.is_outdated} data-tip="{@kind} of {mention.fact_name}">
    {mention.text}
  </mark>
}
