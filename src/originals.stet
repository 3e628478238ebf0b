// The routes for a conversion's records: each one's original text, and what becomes of it.
import error
import json { Json }
import server/http { Request }
import server/verbs { Verbs }
import ./access { Member }
import ./answer { Need, need_of }
import ./candidate { Candidate, Reading }
import ./draft { Draft, Status }
import ./entry { Entry }
import ./paging { Listing, PageSize, listing }
import ./state { database }

pub fn add_routes(edit router: http.Router<Text>) {
  router.read("GET /conversions/:id/records", list_drafts)
  router.read("GET /conversions/:id/records/:record", show_draft)
}

// A reading has a `value`, or else `needs` something to give one.
data CandidateView is Json { reading: Reading, value: Entry?, needs: Need? }

fn candidate_view(candidate: Candidate) -> CandidateView {
  match candidate.meaning {
    :exact(value) | :guess(value) => CandidateView {
      reading: candidate.reading,
      value: Entry.of(value),
      needs: none,
    }
    else => CandidateView {
      reading: candidate.reading,
      value: none,
      needs: need_of(candidate.meaning),
    }
  }
}

pub data DraftView is Json {
  record: Text,
  original: Text,
  group: Text,
  status: Status,
  readings: List<CandidateView>,
  value: Entry?,
  is_rounded: Bool = false,
  answered_by: Text? = none,
}

pub fn view(record: Str, draft: Draft) -> DraftView {
  var shown = DraftView {
    record,
    original: draft.original,
    group: draft.group,
    status: draft.status(),
    readings: draft.candidates.map(candidate_view),
    value: draft.value().map(Entry.of),
  }

  if draft.outcome is :chosen(made, decision, _) {
    shown.is_rounded = made.is_rounded
    shown.answered_by = decision.by
  }

  shown
}

data Wanted is http.Query { group: Text?, status: Status?, from: Text = "", limit: PageSize = 100 }

fn list_drafts(_: Member, request: Request, id: Str, wanted: Wanted) -> Listing<DraftView> {
  database.read(request, state => {
    _ = error.found(state.conversions.get(id))
    rows = match (wanted.group, wanted.status) {
      (some(group), some(status)) =>
        state.drafts.all_with_key(it => it.group_status, (id, group, status.name))
      (some(group), none) => state.drafts.all_with_key(it => it.group, (id, group))
      (none, some(status)) => state.drafts.all_with_key(it => it.status, (id, status.name))
      (none, none) => {
        all = state.drafts.all().under(id)
        return listing(
          all.page(wanted.from, wanted.limit, ((_, record), draft) => view(record, draft))
        )
      }
    }

    listing(rows.page(wanted.from, wanted.limit, ((_, record), draft) => view(record, draft)))
  })
}

fn show_draft(_: Member, request: Request, id: Str, record: Str) -> DraftView {
  database.read(request, state => view(record, error.found(state.drafts.get((id, record)))))
}
