// Engineers read every question, answer it, or take down one that shouldn't be shared.
import error
import json { Json }
import server/http { Later, Request, Response, Staff }
import server/private_rows { Private }
import server/verbs { Verbs }
import ./access
import ./names { Message }
import ./paging { Page, PageSize }
import ./queries
import ./questions
import ./state { AskedUpgrade, database, Question }

pub fn add_routes(edit router: http.Router<Text>) {
  router.read("GET /questions", list)
  router.write("PUT /questions/:id/answer", answer)
  router.write("DELETE /questions/:id", take_down)
}

data QuestionView {
  id: Text,
  change: Text,
  client: Text,
  by: Text,
  at: Moment,
  text: Text,
  answer: Text?,
  upgrade: AskedUpgrade?,
}

QuestionView is Json { writes_null = true }

fn view(id: Str, client: Str, question: Question) -> QuestionView {
  Question { change, by, at, text, answer, upgrade } = question
  QuestionView { id, change, client, by, at, text, answer, upgrade }
}

data Wanted is http.Query {
  unanswered: Bool = false,
  upgrade_to: Text?,
  from: Text = "",
  limit: PageSize = 50,
}

fn list(engineer: Staff<Text>, request: Request, query: Later<Wanted>) -> Page<QuestionView> {
  wanted = queries.read(request, query)
  database.read(request, state => {
    Page.of(state.questions.all().page(wanted.from, wanted.limit, (id, stored) => {
      question = access.whole_question(engineer, stored)
      if wanted.unanswered and question.answer is not none { return none }
      if not questions.matches_target(question.upgrade, wanted.upgrade_to) { return none }
      view(id, stored.owner, question)
    }))
  })
}

data NewAnswer is Json { text: Message }

fn answer(engineer: Staff<Text>, request: Request, id: Str, new: NewAnswer) -> Response {
  database.write(request, engineer, (state, _) => {
    stored = error.found(state.questions.get(id))
    question = Question { ..access.whole_question(engineer, stored), answer: new.text }
    state.questions.put(id, Private(stored.owner, question))
    http.json_of(200, view(id, stored.owner, question))
  })
}

fn take_down(engineer: Staff<Text>, request: Request, id: Str) -> Response {
  database.write(request, engineer, (state, _) => {
    if not state.questions.has(id) { fail error.not_found() }
    state.questions.remove(id)
    http.empty(204)
  })
}
