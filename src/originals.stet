// The routes for a conversion's records: each one's original text, and what becomes of it.
import error
import json { Json }
import server/http { Request, Response }
import server/verbs { Verbs }
import ./access { Member, Steward }
import ./answer { Need, need_of }
import ./candidate { Candidate, Reading }
import ./converter
import ./converter/answers { RecordAnswer }
import ./draft { Draft, Status }
import ./entry { AnswerEntry, Entry }
import ./paging { Listing, PageSize, listing }
import ./state { database }

pub fn add_routes(edit router: http.Router<Text>) {
  router.read("GET /conversions/:id/records", list_drafts)
  router.read("GET /conversions/:id/records/:record", show_draft)
  router.write("POST /conversions/:id/answers", answer_records)
}

data CandidateView is Json { reading: Reading, value: Entry?, needs: Need? }

fn candidate_view(candidate: Candidate) -> CandidateView {
  need = need_of(candidate.meaning)
  CandidateView {
    reading: candidate.reading,
    value: if candidate.meaning is :exact(value) | :unconfirmed(value) {
      Entry.of(value)
    } else {
      none
    },
    needs: if need == :nothing { none } else { need },
  }
}

data DraftView is Json {
  record: Text,
  original: Text,
  group: Text,
  status: Status,
  readings: List<CandidateView>,
  value: Entry?,
  is_rounded: Bool = false,
  answered_by: Text? = none,
}

fn view(record: Str, draft: Draft) -> DraftView {
  var shown = DraftView {
    record,
    original: draft.original,
    group: draft.group,
    status: draft.status(),
    readings: draft.candidates.map(candidate_view),
    value: draft.value().map(Entry.of),
  }

  if draft.outcome is :chosen(made, decision, _) {
    shown.is_rounded = made.is_rounded
    shown.answered_by = decision.by
  }

  shown
}

data DraftQuery is http.Query {
  group: Text?,
  status: Status?,
  from: Text = "",
  limit: PageSize = 100,
}

fn list_drafts(_: Member, request: Request, id: Str, query: DraftQuery) -> Listing<DraftView> {
  database.read(request, state => {
    _ = error.found(state.conversions.get(id))
    rows = match (query.group, query.status) {
      (some(group), some(status)) =>
        state.drafts.all_with_key(it => it.group_status, (id, group, status.name))
      (some(group), none) => state.drafts.all_with_key(it => it.group, (id, group))
      (none, some(status)) => state.drafts.all_with_key(it => it.status, (id, status.name))
      (none, none) => {
        all = state.drafts.all().under(id)
        return listing(
          all.page(query.from, query.limit, ((_, record), draft) => view(record, draft))
        )
      }
    }

    listing(rows.page(query.from, query.limit, ((_, record), draft) => view(record, draft)))
  })
}

fn show_draft(_: Member, request: Request, id: Str, record: Str) -> DraftView {
  database.read(request, state => view(record, error.found(state.drafts.get((id, record)))))
}

data SentAnswer is Json { record: Text, text: Text, answer: AnswerEntry }
type SentAnswers = List<SentAnswer> where it.size <= 1_000
data NewAnswers is Json { answers: SentAnswers }

// Saves all of the answers, or none.
fn answer_records(steward: Steward, request: Request, id: Str, new: NewAnswers) -> Response {
  database.write(request, steward.caller, (state, tx) => {
    target = converter.open_conversion(state, id).target
    given = new.answers.map(sent => {
      RecordAnswer { record: sent.record, text: sent.text, answer: sent.answer.to_answer(target) }
    })

    answers.answer_records(edit state, id, given, tx.user_id, tx.now)
    http.empty(204)
  })
}
