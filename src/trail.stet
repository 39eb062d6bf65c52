// Lets a directory take in events that arrive late, by undoing just those that come after them.
import ./directory { Changes, Directory, Undo }
import ./events { Event }

// How to undo each of the latest events that one directory was given. The latest is last.
pub type Trail { pub readonly undos: List<Undo> = [] }

pub fn Trail.new() -> Trail { Trail {} }

pub fn Trail.apply(edit self, edit directory: Directory, event: Event) {
  @undos.push(directory.apply(event))
}

// Undoes all but the first `kept` of the trail's events, and applies these in their place.
pub fn Trail.redo(edit self, edit directory: Directory, kept: Size, events: [Event]) -> Changes {
  var changes = Changes {}
  while @undos.size > kept {
    undo = @undos.pop() else panic("there's more than none")
    changes.note(undo)
    directory.undo(undo)
  }

  for event in events { @apply(edit directory, event) }
  for undo in @undos[kept..] { changes.note(undo) }
  changes
}

// Gives up on undoing the first `count` of the trail's events.
pub fn Trail.forget(edit self, count: Size) { @undos.remove_range(0, count) }
