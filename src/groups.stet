// The routes for a conversion's groups.
import error
import json { Json }
import server/http { Request, Response }
import server/verbs { Verbs }
import ./access { Member, Steward }
import ./converter
import ./converter/answers
import ./converter/passes
import ./draft { Status }
import ./entry { AnswerEntry }
import ./paging { Listing, PageSize, listing }
import ./proposal { Tally }
import ./state { database, Group, State }

const max_examples = 3

pub fn add_routes(edit router: http.Router<Text>) {
  router.read("GET /conversions/:id/groups", list_groups)
  router.read("GET /conversions/:id/groups/:group", show_group)
  router.write("POST /conversions/:id/groups/:group/answers", answer_group)
  router.write("DELETE /conversions/:id/groups/:group/answers", reopen_group)
}

data DecisionView is Json { answer: AnswerEntry, by: Text, at: Moment }

data GroupView is Json {
  id: Text,
  shape: Text,
  open: Int,
  automatic: Int,
  answered: Int,
  examples: List<Text>,  // Open questions come first.
  readings: List<Tally>,
  proposal: AnswerEntry?,
  answers: List<DecisionView>,
}

fn view(state: State, id: Str, group_id: Str, group: Group) -> GroupView {
  var examples = List<Text>()
  for status in Status.all {
    rows = state.drafts.all_with_key(it => it.group_status, (id, group_id, status.name))
    for row in rows.limit(max_examples - examples.size) {
      examples.push_unique(row.value().original)
    }
  }

  target = state.conversion(id).target
  GroupView {
    id: group_id,
    shape: group.shape,
    open: state.count_in_group(id, group_id, :open),
    automatic: state.count_in_group(id, group_id, :automatic),
    answered: state.count_in_group(id, group_id, :answered),
    examples,
    readings: proposal.tallies(state, id, group_id),
    proposal: proposal.propose(state, id, group_id, group.shape).map(AnswerEntry.of),
    answers: group.decisions.map(it => DecisionView {
      answer: AnswerEntry.of(
        it.answer.fitted_to(target) else panic("the places have room for each answer")
      ),
      by: it.by,
      at: it.at,
    }),
  }
}

data GroupQuery is http.Query { status: Status?, from: Text = "", limit: PageSize = 100 }

// Lists the groups that have a record, or one with the status that's asked for.
fn list_groups(_: Member, request: Request, id: Str, query: GroupQuery) -> Listing<GroupView> {
  statuses = Status.all.filter(status => query.status is none or query.status == status)
  database.read(request, state => {
    _ = error.found(state.conversions.get(id))
    listing(state.groups.all().under(id).page(query.from, query.limit, ((_, group_id), group) => {
      if statuses.all(status => state.count_in_group(id, group_id, status) == 0) { return none }
      view(state, id, group_id, group)
    }))
  })
}

fn show_group(_: Member, request: Request, id: Str, group: Str) -> GroupView {
  database.read(
    request,
    state => view(state, id, group, error.found(state.groups.get((id, group)))),
  )
}

data NewAnswer is Json { answer: AnswerEntry }

fn answer_group(
  steward: Steward,
  request: Request,
  id: Str,
  group: Str,
  new: NewAnswer,
) -> Response {
  database.write(request, steward.caller, (state, tx) => {
    answer = new.answer.to_answer(converter.open_conversion(state, id).target)
    answers.answer_group(edit state, id, group, answer, tx.user_id, tx.now)
    passes.advance(edit state, id, group, tx.now)
    http.json_of(200, view(state, id, group, state.group(id, group)))
  })
}

fn reopen_group(steward: Steward, request: Request, id: Str, group: Str) -> Response {
  database.write(request, steward.caller, (state, tx) => {
    answers.reopen_group(edit state, id, group, tx.now)
    passes.advance(edit state, id, group, tx.now)
    http.json_of(200, view(state, id, group, state.group(id, group)))
  })
}
