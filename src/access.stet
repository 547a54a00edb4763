// Who may do what. A postmaster works with her own office's records, and a supervisor with all.
import error
import server/saved_state { Tx }
import server/store
import ./mail_return { Return, ReturnStatus }
import ./office { Office }
import ./report { Report, Signature }
import ./returns { return_for }
import ./shortage { Shortage }
import ./state { Post, State }

// Someone who holds a post. The field is private, so that handlers can't test it themselves.
pub check Viewer { post: Post }

pub fn viewer(state: State, member_id: Str) -> Viewer {
  claim if succeeds {
    state.posts.row(member_id) == result.post
  } else {
    state.posts.row(member_id) is none
  }

  post = state.posts.get(member_id) else fail error.forbidden(code: "no_post")
  Viewer { post }
}

fn Viewer.may_see(self, office: Office) -> Bool {
  match @post {
    :supervisor => true
    :postmaster(own) => own == office
  }
}

spec fn Viewer.post_covers(self, office: Office) -> Bool {
  @post == :supervisor or @post == :postmaster(office)
}

// The office that a list is narrowed to, or none for all offices.
pub fn Viewer.scope(self, wanted: Office?) -> Office? {
  claim if succeeds and @post is :postmaster(own) { result == own }
  claim if succeeds and @post is :supervisor { result == wanted }
  claim fails == (wanted is some(office) and not @post_covers(office))

  if wanted is some(office) and not @may_see(office) { fail error.forbidden(code: "other_office") }
  match @post {
    :supervisor => wanted
    :postmaster(own) => own
  }
}

// Another office's report gets 404, as if it didn't exist.
pub fn Viewer.report(self, state: State, id: Str) -> Report {
  claim if succeeds and @post is :postmaster(own) { result.heading.office == own }
  claim succeeds == (state.reports.row(id) is some(row) and @post_covers(row.heading.office))
  claim if fails refusal { identical(refusal, error.not_found()) }

  report = error.found(state.reports.get(id))
  if not @may_see(report.heading.office) { fail error.not_found() }
  report
}

pub fn Viewer.shortage(self, state: State, id: Str) -> Shortage {
  claim if succeeds and @post is :postmaster(own) { result.heading.office == own }
  claim succeeds == (state.shortages.row(id) is some(row) and @post_covers(row.heading.office))
  claim if fails refusal { identical(refusal, error.not_found()) }

  shortage = error.found(state.shortages.get(id))
  if not @may_see(shortage.heading.office) { fail error.not_found() }
  shortage
}

// A page of returns, with the latest to turn up first.
pub fn Viewer.returns(
  self,
  state: State,
  office: Office?,
  status: ReturnStatus?,
  from: Str,
  limit: Int,
) -> store.Page<Return> {
  // Of another office's returns, a postmaster only gets those that were last seen at her own.
  claim if succeeds and @post is :postmaster(own) {
    every due in result.items {
      due.loss.heading.office == own
        or (due.last_seen.heading.office == own and due.progress is not :home)
    }
  }

  scope = @scope(office)
  rows =
    state.returns.all_by(it => it.filter).under((scope else "", status?.name else "")).reversed()
  rows.page<Return>(from, limit, (_, filed) => {
    due = return_for(state, filed.loss, filed.turned_up_at)
    if scope is some(own) and not due.concerns(own) { return none }
    due
  })
}

// The office that a change's postmaster acts for.
pub fn own_office(state: State, tx: Tx) -> Office {
  some(:postmaster(office)) =
    state.posts.get(tx.user_id) else fail error.forbidden(code: "postmasters_only")
  office
}

// A step that's only for supervisors takes one of these.
pub check Supervisor { pub signature: Signature }

pub fn supervisor(state: State, tx: Tx) -> Supervisor {
  if state.posts.get(tx.user_id) != :supervisor { fail error.forbidden(code: "supervisors_only") }
  Supervisor { signature: signature(tx) }
}

pub fn signature(tx: Tx) -> Signature {
  member = tx.members.get(tx.user_id) else panic("a signed-in caller is a member")
  Signature { by: member.name, at: tx.now }
}
