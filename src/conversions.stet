// The routes that start a conversion, follow it, change its places and end it.
import error
import json { Json }
import server/http { Created, Reply, Request, Response }
import server/jobs
import server/saved_state { Tx }
import server/verbs { Verbs }
import ./access { Admin, Member }
import ./amount { Places }
import ./converter
import ./converter/passes
import ./converter/places
import ./paging { Listing, PageQuery, listing }
import ./state { Conversion, database, Stage, State, whole_field }
import ./value { Target }

pub fn add_routes(edit router: http.Router<Text>) {
  router.write("POST /tables/:table/fields/:field/conversions", start_conversion)
  router.read("GET /conversions", list_conversions)
  router.read("GET /conversions/:id", show_conversion)
  router.write("POST /conversions/:id/places", change_places)
  router.write("POST /conversions/:id/cancel", cancel_conversion)
  router.write("POST /conversions/:id/undo", undo_conversion)
  router.background(
    () => jobs.when_due(database, state => state.passes.times(it => it.due), advance)
  )
}

fn advance(edit state: State, edit tx: Tx, pass: (Text, Text)) {
  passes.advance(edit state, pass.0, pass.1, tx.now)
}

data ConversionView is Json {
  id: Text,
  table: Text,
  field: Text,
  to: Target,
  stage: Stage,
  is_working: Bool,  // The counts are still changing.
  open: Int,
  automatic: Int,
  answered: Int,
  started_by: Text,
  started_at: Moment,
  switched_at: Moment?,
}

fn view(state: State, id: Str) -> ConversionView {
  conversion = error.found(state.conversions.get(id))
  ConversionView {
    id,
    table: conversion.table,
    field: conversion.field,
    to: conversion.target,
    stage: conversion.stage,
    is_working: state.is_working(id),
    open: state.count_drafts(id, :open),
    automatic: state.count_drafts(id, :automatic),
    answered: state.count_drafts(id, :answered),
    started_by: conversion.started_by,
    started_at: conversion.started_at,
    switched_at: conversion.switched_at,
  }
}

data NewConversion is Json { to: Target }

fn start_conversion(
  caller: Admin,
  request: Request,
  table: Str,
  field: Str,
  new: NewConversion,
) -> Response {
  if new.to is :choice(choice_type) and not choice_type.has_distinct_options() {
    fail error.bad_request(
      "Options have to differ in more than case and spacing.",
      code: "same_options",
    )
  }

  database.write(request, caller, (state, tx) => {
    id = tx.new_id()
    conversion = Conversion {
      table,
      field,
      target: new.to,
      started_by: tx.user_id,
      started_at: tx.now,
    }

    converter.start(edit state, id, conversion)

    // The first batch is all that a small field needs.
    passes.advance(edit state, id, whole_field, tx.now)
    Created(view(state, id)).respond()
  })
}

fn show_conversion(_: Member, request: Request, id: Str) -> ConversionView {
  database.read(request, state => view(state, id))
}

// The newest come first.
fn list_conversions(_: Member, request: Request, query: PageQuery) -> Listing<ConversionView> {
  database.read(request, state => {
    listing(
      state.conversions.all().reversed().page(query.from, query.limit, (id, _) => view(state, id))
    )
  })
}

data NewPlaces is Json { places: Places }

fn change_places(caller: Admin, request: Request, id: Str, new: NewPlaces) -> Response {
  database.write(request, caller, (state, tx) => {
    places.change_places(edit state, id, new.places, tx.now)
    http.json_of(200, view(state, id))
  })
}

fn cancel_conversion(caller: Admin, request: Request, id: Str) -> Response {
  database.write(request, caller, (state, tx) => {
    converter.cancel(edit state, id, tx.now)
    http.json_of(200, view(state, id))
  })
}

fn undo_conversion(caller: Admin, request: Request, id: Str) -> Response {
  database.write(request, caller, (state, _) => {
    converter.undo(edit state, id)
    http.json_of(200, view(state, id))
  })
}
