// The stored data, and the rules that every change to it follows.
import server/saved_state { Tx }
import server/store
import ./office { Office }

// The library's role for the admin, who manages the staff and has no post.
pub const admin_role = 1

pub type Post = supervisor | postmaster(Office)

pub type State {
  pub posts: store.Table<Text, Post> = store.Table(),  // by member id
}

pub State is store.Tables

pub const database = saved_state.Database<State>.new()

pub State is saved_state.Stored {
  keeps_members = true

  fn rules(before: State, after: State, edit tx: Tx) {
    State { posts } = after  // A new table won't compile until it's listed here.

    by_admin = posts.all_changes(before.posts, (_, _, _) => tx.role >= admin_role)
    tx.guard_rule("only the admin gives or takes away a post", by_admin)
  }
}
