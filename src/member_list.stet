// The head's list of members.
import error
import json { Json }
import server/http { Request, Staff }
import server/members { Member }
import server/verbs { Verbs }
import ./paging { Paging }
import ./roles { Role }
import ./state { database }

pub fn add_routes(edit router: http.Router<Text>) { router.read("GET /members", list_members) }

data MemberView is Json { name: Text, role: Role }
data MemberList is Json { members: List<MemberView>, next: Text? }

fn list_members(caller: Staff<Text>, request: Request, query: http.Later<Paging>) -> MemberList {
  claim if succeeds { caller.role >= Role.head.rank }

  if caller.role < Role.head.rank {
    fail error.forbidden("only the head of the lab lists members")
  }

  paging = query.read()

  // The library's order goes by the clock, so it's only kept for those with no record of joining.
  by_clock = database.members().list().items
  everyone =
    database.read(request, state => by_clock.sorted_by(each => state.joined.get(each.id) else ""))

  // As in the other lists, a cursor that isn't this list's gets the first page.
  rest = everyone[(everyone.find_where(each => each.id == paging.from) else 0)..]
  MemberList {
    members: rest.first_items(paging.limit).map(member => member_view(member)),
    next: rest.get(paging.limit)?.id,
  }
}

fn member_view(member: Member) -> MemberView {
  role = Role.all.first_where(each => each.rank == member.role) else panic("every rank is a role's")
  MemberView { name: member.name, role }
}
