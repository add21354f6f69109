// The routes that answer a planner's queries.
import error
import format
import json { Json }
import settings
import server/cached
import server/http { Anyone, Later, NoLimit, Request }
import server/rules
import server/saved_state
import server/verbs { Verbs }
import ./figures { Figures }
import ./lashing { Assessment }
import ./model { model_version }
import ./query { Query }
import ./stack { ForceLimit, CanonicalKey, could_exist }
import ./state { database, Answer, State }
import ./usage { Usage, is_usage_of, usage_of }

// Works out the assessment of a key that has no answer on file yet. A plan's repeated stacks tend
// to arrive together, and the cache has them share this step. Once the answer is filed, the cache
// isn't asked for it again, so entries can be brief.
//
// That doesn't spare a query the computation. Neither the cache nor the disk is trusted, so each
// query works its assessment out again as a check (see `Answer.is_current`).
pub data Assessor {}

pub Assessor is cached.Source {
  name = "assessments"
  ttl = 1m
  fn answer(self, key: CanonicalKey) -> Assessment { lashing.assess(key) }
}

pub type Assessments = cached.Cache<Assessor>

// An answer as a planner sees it. Its usage isn't filed, so answers of any age have one.
data ShownAnswer is Json { answer: format.Flat<Answer>, usage: Usage? }

fn with_usage(take answer: Answer) -> ShownAnswer {
  claim result.answer.value == answer

  // Its usage is from its own forces and its own limits. Version 1 assumed 150 and 250 kN.
  claim if answer.key.particulars is some(own) {
    result.is_measured_by(own.racking_limit_kn, own.corner_pull_limit_kn)
  } else if answer.model_version == 1 {
    result.is_measured_by(150, 250)
  } else {
    true
  }

  particulars = model.particulars_for(answer.key, answer.model_version)
  usage = particulars.map(own => usage_of(answer.assessment.tiers, own))
  ShownAnswer { answer: format.Flat(answer), usage }
}

spec fn ShownAnswer.is_measured_by(
  self,
  racking_limit_kn: ForceLimit,
  corner_pull_limit_kn: ForceLimit,
) -> Bool {
  @usage is some(usage)
    and is_usage_of(usage, @answer.value.assessment.tiers, racking_limit_kn, corner_pull_limit_kn)
}

pub fn add_routes(edit router: http.Router<()>) {
  router.write("POST /answers", ask)
  router.read("GET /answers/:id", show)
}

// A query that's sent twice finds its own answer on file, so this needs no idempotency key.
fn ask(_: Anyone<NoLimit>, request: Request, body: Later<Figures<Query>>) -> ShownAnswer {
  claim if succeeds {
    any Later<Figures<Query>>.read(_) returned sent {
      any find_or_file(_, asked) returned found {
        asked == sent.value and result == with_usage(found)
      }
    }
  }

  // The grade never contradicts the verdict beside it.
  claim if succeeds {
    result.usage is some(usage)
      and (usage.grade is :fail) == result.answer.value.assessment.limit_exceeded
  }

  // No stack is answered if it's too short for its tiers, even from what's on file.
  claim if succeeds {
    could_exist(result.answer.value.key.stack_height_m, result.answer.value.assessment.tiers.size)
  }

  // Nothing that's sent in the URL is passed over. Such a query gets no answer, and files nothing.
  claim if goes_on_after_a_mark(request.target()) {
    fails and saved_state.Database<State>.change<Answer> never called
  }

  // This comes first, since a body is likely to lack the fields that were put in the URL.
  refuse_fields_in_url(request.target())
  with_usage(find_or_file(request, body.read().value))
}

// A vessel that was named there would be passed over, and the stack judged for the assumed one.
fn refuse_fields_in_url(url: Str) {
  claim fails == goes_on_after_a_mark(url)

  if url.find('?') is some(mark) and mark < url.size - 1 {
    fail error.bad_request("a query's fields go in the body, and not in the URL")
  }
}

spec fn goes_on_after_a_mark(url: Str) -> Bool {
  any at in 0..url.size - 1 { url[at] == '?' }
}

fn find_or_file(request: Request, query: Query) -> Answer {
  // A query gets an answer for its own key, whether that's new or was on file. The claims of
  // `State.key_for` say which key that is, and which queries have none.
  claim if succeeds {
    result.model_version == model_version
      and any State.key_for(_, asked) returned key { asked == query and result.key == key }
  }

  // A stack that can't exist files nothing.
  claim if not query.could_exist() { saved_state.Database<State>.change<Answer> never called }

  // It has the forces and verdicts that this build works out for that key, whatever is on file.
  claim if succeeds { result.assessment == lashing.assess(result.key) }

  // It was either found on file, or filed by a change that has been saved.
  claim if succeeds {
    (any State.answer_for(_, _) returned found { found == result })
      or ((any State.file(_, _) returned filed { filed == result })
        and any saved_state.Database<State>.change<Answer>(_, _) returned saved { saved == result })
  }

  // The vessel is read just once, and the key holds all that the answer takes from it. So a
  // revision that lands after this can't leave the answer part old and part new.
  (key, on_file) = database.read(request, state => {
    present_key = state.key_for(query)
    (present_key, state.answer_for(present_key))
  })

  if on_file is some(filed) { return filed }

  assessment = settings.Given<Assessments>.get().ask(key)
  database.change(rules.no_caller(), (state, tx) => {
    // allow(slow-guard): it checks what the cache gave, which no proof can, for 100 tiers at most
    state.file(Answer { id: tx.new_id(), model_version, key, assessment })
  })
}

fn show(_: Anyone, request: Request, id: Str) -> ShownAnswer {
  claim if succeeds {
    any State.answer_with_id(_, asked) returned found {
      asked == id and found is some(filed) and result == with_usage(filed)
    }
  }

  with_usage(error.found(database.read(request, state => state.answer_with_id(id))))
}
