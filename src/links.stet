// Following a tape's links by what they say, to learn whether they stay in the folder.
part of folder

// The system takes more links in a row than this for a loop.
const max_links = 40

// Whether the name is a link that leaves the folder. Any call that followed one would be refused,
// but would also print advice for programmers, so this only reads what the links say.
fn leads_outside(folder: Path, opened: io.Folder, name: Str) -> Bool {
  var reached = List<Text>(), ahead: List<Text> = [name], links = 0
  while links <= max_links and ahead.pop() is some(step) {
    if step == ".." {
      if reached.pop() is none { return true }
      continue
    }

    // If this isn't a link, or can't be looked at, reading it will tell.
    reached.push(step)
    link = file_details.link_target_in(opened, reached.join("/")) catch _ { continue }
    target = system.decode_file_name(link)
    if target.starts_with("/") {
      reached = []
      ahead += (steps_below(folder, target) else return true).reversed()
    } else {
      _ = reached.pop()
      ahead += steps_in(target).reversed()
    }

    links += 1
  }

  false
}

// The rest of a full path, if it begins with the folder's real path or the one that it was named
// by.
fn steps_below(folder: Path, path: Str) -> List<Text>? {
  steps = steps_in(path)
  for top in [io.real_path(folder), folder.display()] {
    start = steps_in(top)
    if top.starts_with("/") and steps.first_items(start.size) == start {
      return copy steps[start.size..]
    }
  }

  none
}

fn steps_in(path: Str) -> List<Text> {
  path.split('/').filter(step => step is not "" | ".").map(step => "{step}")
}
