// The two things to check before writing a rule: what the lessons need, and what's already banned.
import widgets/tabs
import ../drafting
import ../game
import ../lessons { Lesson, timetable }
import ../moves { newt_room, setting }
import ../opening
import ../rules { Clause }
import ./phrases { RuleText, Word }

type Notice = timetable | rulebook

pub view NoticeBoard() {
  var notice = Notice.timetable

  <section class="paper" aria-label="Notice board">
    <tabs.Tabs
      id="board"
      aria-label="Notices"
      items={Notice.all}
      selected={@notice}
      on.select={@notice = value}
    >
      view label(item) {
        match item {
          :timetable => "What the lessons need"
          :rulebook => "Rules in force ({game.today.rulebook.clauses.size})"
        }
      }
    </tabs.Tabs>
    <tabs.Panel id="board">
      match @notice {
        :timetable => <Timetable/>
        :rulebook => <RulesInForce/>
      }
    </tabs.Panel>
  </section>
}

view Timetable() {
  room = newt_room(game.today.number + 1)
  room_today = newt_room(game.today.number)

  <div class="newt-room">
    <p>"Tomorrow the newt starts in the " <span class="word slot-place">{room.name}</span> "."</p>
    if room != room_today { <Moving from="the {room_today.name}"/> }
  </div>
  <ul class="lessons">
    for lesson in timetable(game.today.number + 1) key lesson.name {
      <LessonNotice lesson={lesson}/>
    }
  </ul>
}

view LessonNotice(lesson: Lesson) {
  cancellation = game.today.cancellation_of(lesson)
  tomorrow = game.today.number + 1
  (now, next) = (setting(lesson, game.today.number), setting(lesson, tomorrow))

  <li>
    <div>
      <h3>{lesson.title}</h3>
      <p class="when">
        <span class="word slot-place">{next.place.label}</span>
        ", "
        <span class="word slot-hour">{next.hour.name}</span>
      </p>
    </div>
    <div>
      for i, need in lesson.needs() key i {
        act = lesson.act(need, tomorrow)
        <p class="need" class.forbidden={not game.today.rulebook.permits(act)}>
          <Word act={act} slot={:person}/>
          " to "
          <Word act={act} slot={:spell}/> " "
          <Word act={act} slot={:thing}/>
          ", {need.purpose}"
        </p>
      }
      if cancellation is some(found) {
        <p class="stamp">
          "Canceled today by {found.objections.map(it => "Rule {it.clause.number}").join(", ")}"
        </p>
      } else if lesson.first_day > game.today.number {
        <p class="stamp new">"Starts tomorrow"</p>
      }
      if next.place != now.place { <Moving from="the {now.place.name}"/> }
      if next.hour != now.hour { <Moving from={now.hour.name}/> }
    </div>
  </li>
}

view Moving(from: Str) {
  <p class="stamp new">"Moves tomorrow from {from}"</p>
}

view RulesInForce() {
  clauses = game.today.rulebook.clauses

  if clauses.is_empty() {
    <p class="no-rules">"There are no rules. The school is run on trust."</p>
  }
  <ul class="clauses">
    for clause in clauses { <RuleNotice clause={clause}/> }
  </ul>
}

view RuleNotice(clause: Clause) {
  live is_going = drafting.repeals.has(clause.number)

  fn amend() {
    drafting.amend(clause)
    opening.open_desk()
  }

  <li>
    <p class="clause" class.forbidden={@is_going}>
      <strong>"Rule {clause.number}. "</strong><RuleText rule={clause.rule}/>
    </p>
    <fieldset disabled={game.pass_night.running}>
      <button class="small ghost" aria-label="Amend Rule {clause.number}" on.click={amend()}>
        "Amend"
      </button>
      <button
        class="small ghost"
        aria-label={
          if @is_going { "Keep Rule {clause.number}" } else { "Repeal Rule {clause.number}" }
        }
        on.click={
          if @is_going { drafting.keep(clause.number) } else { drafting.repeal(clause.number) }
        }
      >
        if @is_going { "Keep" } else { "Repeal" }
      </button>
    </fieldset>
  </li>
}
