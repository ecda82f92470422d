// What a person can be allowed to do. The server decides, in src/access.stet, and tells the page.

pub type Action = browse | see_drawer | list | change_any | remove_run | pin | give | manage_people

pub type UserName = Text
  where not it.is_blank() and it.char_count() <= 100, "Enter a name of up to 100 characters."

pub data Me { name: UserName, allowed: List<Action> }

pub fn Me.may(self, action: Action) -> Bool { @allowed.has(action) }
