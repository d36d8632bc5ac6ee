// The tables that the player has kept in this hunt.
import ./practice { Hours, Practice }
import ./selection { Selection }

pub const page_count = 9

// A page's position. The player sees it counted from 1.
pub type Slot = Int where 0 <= it < page_count

// `saved_at` is the computing time that had been spent, which fixes what data the player had seen.
pub data Page { selection: Selection, saved_at: Hours }

pub type Notebook { pub readonly pages: [Page?; page_count] }
  // No table is on two pages.
  claim every a in 0..page_count {
    every b in 0..a {
      @pages[a] is none or @pages[a]?.selection != @pages[b]?.selection
    }
  }

pub fn Notebook.new() -> Notebook {
  claim every page in result.pages { page is none }

  Notebook { pages: [none; page_count] }
}

// Where saving a table puts it.
pub type Place = already_on(Slot) | free(Slot) | full

pub fn Notebook.place_for(self, selection: Selection) -> Place {
  spec is_new = every page in @pages { page?.selection != selection }
  claim match result {
    :already_on(slot) => @pages[slot]?.selection == selection
    :free(slot) => is_new and @pages[slot] is none and not @pages[..slot].has(none)
    :full => is_new and not @pages.has(none)
  }

  if @pages.find_where(page => page?.selection == selection) is some(slot) {
    return :already_on(slot)
  }

  if @pages.find_where(page => page is none) is some(slot) { :free(slot) } else { :full }
}

// Whether `now` is `was` after saving a table, with this much practice data in hand.
pub spec fn is_saving(was: Notebook, now: Notebook, selection: Selection, had: Practice) -> Bool {
  every slot in 0..page_count {
    if was.place_for(selection) == :free(slot) {
      now.pages[slot] == Page { selection, saved_at: had.hours_spent }
    } else {
      now.pages[slot] == was.pages[slot]
    }
  }
}

pub fn Notebook.save(edit self, selection: Selection, practice: Practice) {
  claim is_saving(old self, self, selection, practice)

  if @place_for(selection) is :free(slot) {
    @pages[slot] = Page { selection, saved_at: practice.hours_spent }
  }
}

// Whether `now` is `was` with one page emptied, and the others where they were.
pub spec fn is_deleting(was: Notebook, now: Notebook, deleted: Slot) -> Bool {
  every slot in 0..page_count {
    if slot == deleted { now.pages[slot] is none } else { now.pages[slot] == was.pages[slot] }
  }
}

pub fn Notebook.delete(edit self, slot: Slot) {
  claim is_deleting(old self, self, slot)

  @pages[slot] = none
}
