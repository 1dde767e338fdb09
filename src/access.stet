// Who may see and do what. Queries and mutations get their rows from these functions, and don't
// test the user themselves. Each takes a User, which only someone who has signed in can have.
part of state

pub fn is_admin(user: User) -> Bool { user.role >= Role.admin.rank() }
pub fn may_write(user: User) -> Bool { user.role >= Role.writer.rank() }

// Every fact, by id.
pub fn State.all_facts(self, _user: User) -> Map<Text, Fact> { @facts.all().to_map() }
