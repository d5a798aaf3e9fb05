// Where a parent fills in a week's chores and treats. plan_state.stet has the rules for saving
// them.
import calls { Edit }
import editing { Draft }
import router
import time { Date }
import widgets/combobox
import ../../share/chore_limits { Limits }
import ../../share/grid
import ../../src/board { Label }
import ../../src/plans { Plan, PlannedChore }
import ../../src/shown { ShownChild }
import ./cannot_win { CannotWin }
import ./ideas { Idea }
import ./layout { FamilyLayout }
import ./limit_words { BriefLimits }
import ./limits_dialog { LimitsDialog }
import ./line_icon { LineIcon }
import ./plan_drafts
import ./plan_shortcuts { Shortcuts }
import ./plan_state { PlanState }
import ./their_changes { Clash, TheirChanges }
import ./typed_plan { TypedPlan }
import ./week_words

view PlanScreen(week: Date) at "/plan/{week}" in FamilyLayout {
  live planning = await Server.plans.planning(week)

  // A form that follows a saved value takes a whole list for one change. So this one is only given
  // the plan that it opens on, and `keep_up` brings in the rest.
  var opened = plan_state.starting_point(@planning)
  var draft = Draft<Plan>.blank().preset((edit new) => plan_drafts.retype(edit new, @opened))
  var state = PlanState(@opened)

  live mine = plan_drafts.typed_in(@draft)
  live theirs = @planning.plan.map(plan => TypedPlan(plan)) else @opened
  live displaced = @state.displaced_to_list(@mine, @planning).map(text => "“{text}”")
  live side = @mine.side

  // A call in the form's handler would let the browser's "This is required." come before our words.
  live may_save = @state.may_save(@theirs)

  task keep_up {
    restart on @planning, @draft

    @state.keep_up(edit @draft, @planning)
  }

  // Save and Cancel aren't asked about, since they leave by code.
  task guard_changes {
    run while @state.has_changes(@mine)

    await router.ask_before_leaving("Leave without saving the board?")
  }

  fn stop_save() {
    @state.stop_save(@mine, @theirs)
    Window.focus("their-changes")
    Window.scroll_to("their-changes")
  }

  fn save(take plan: Plan) {
    // allow(unchecked-edit): A press is stopped until this plan has been taken in, and shown.
    _ = await Server.plans.save(week, Edit.of(@planning.plan, some(plan))) catch error {
      if error.code != "changed_elsewhere" { fail error }
      await next_draw()  // The refusal has brought the newer plan, for `keep_up` to take in.
      stop_save()
      return
    }

    router.push("/week/{week}")
  }

  <title>"Plan the board"</title>
  <header>
    <hgroup><h1>"Plan the board"</h1><p>{week_words.dates_of(week)}</p></hgroup>
  </header>
  <form
    class="planner"
    edits={edit @draft}
    key={week}
    on.submit={if @may_save { await save(form) } else { stop_save() }}
  >
    if @planning.fixed_chores.is_empty() {
      <Shortcuts
        mine={@mine}
        previous={@planning.previous}
        on.change={@state.use_shortcut(edit @draft, value)}
      />
    } else {
      <p class="alert">
        "The children have begun. Claimed chores, their limits and won treats stay as they are."
      </p>
    }
    if not @displaced.is_empty() {
      <p class="alert warning displaced" role="alert">
        "No longer on the board: {@displaced.join(", ")}"
      </p>
    }
    <div class="parts">
      <section class="panel">
        <h2>"A chore for each square"</h2>
        <div class="chores side-{@side}">
          for at, _ in @draft.chores key at {
            if at % @side == 0 { <h3 class="row-name">"Row {at / @side + 1}"</h3> }
            <ChoreFields
              chore={edit @draft.chores[at]}
              place={grid.square_name(@side, at)}
              children={@planning.children}
              is_fixed={@planning.fixed_chores.has(Size(at))}
            />
          }
        </div>
      </section>
      <section class="panel">
        <h2>"A treat for each line"</h2>
        for line, _ in @draft.treats key line {
          <div class="treat">
            <LineIcon side={@side} line={line}/>
            <div>
              <IdeaField
                text={edit @draft.treats[line]}
                among={ideas.treats}
                aria-label="Treat for {grid.line_name(@side, line)}"
                placeholder={grid.line_name(@side, line)}
                disabled={@planning.fixed_treats.has(Size(line))}
              />
            </div>
          </div>
        }
      </section>
    </div>
    <CannotWin
      outlook={@planning.outlook}
      side={@side}
      chores={@mine.chores.map(chore => chore.text)}
      limits={@mine.chores.map(chore => chore.limits)}
      treats={@mine.treats}
    />
    <footer>
      <button type="button" on.click={router.push("/week/{week}")}>"Cancel"</button>
      <button class="primary">"Save the board"</button>
    </footer>
    if @state.news is some(changes) {
      <TheirChanges id="their-changes" changes={changes} children={@planning.children}/>
      for part in @state.clashes(@theirs) {
        <Clash
          part={part}
          undone={@state.undone(@mine, @theirs, part)}
          children={@planning.children}
          on.keep_mine={@state.keep_mine(@theirs, part)}
          on.use_theirs={@state.use_theirs(edit @draft, @theirs, part)}
        />
      }
    }
  </form>
}

view ChoreFields(
  edit chore: Draft<PlannedChore>,
  place: Text,
  children: List<ShownChild>,
  is_fixed: Bool,
) {
  live text: Text = @chore.text.text()
  live limits = plan_drafts.limits_in(@chore)
  var is_limiting = false

  // The dialog doesn't outlast a child's claim, or go on to a chore that another parent put here.
  task close_dialog {
    restart on is_fixed, @text

    @is_limiting = false
  }

  <div class="chore">
    <span class="picture" aria-hidden="true">
      if not @text.is_blank() { {ideas.chore_emoji(@text)} }
    </span>
    <div class="words">
      <IdeaField
        text={edit @chore.text}
        among={ideas.chores}
        aria-label={place}
        placeholder="Chore"
        disabled={is_fixed}
      />
    </div>
    <button
      type="button"
      class="small who-and-when"
      class.is-limited={@limits != Limits {}}
      aria-label="Who and when: {place}"
      aria-description={limit_words.in_full(@limits, children)}
      disabled={is_fixed}
      on.click={@is_limiting = true}
    >
      if @limits == Limits {} {
        "Anyone, any day"
      } else {
        <BriefLimits limits={@limits} children={children}/>
      }
    </button>
  </div>
  if @is_limiting {
    <LimitsDialog
      chore={if @text.is_blank() { place } else { @text }}
      limits={@limits}
      children={children}
      on.change={@chore.limits.set(value)}
      on.close={@is_limiting = false}
    />
  }
}

// A field that wraps its one line, and suggests ideas as it's typed in.
view IdeaField(edit text: Draft<Label>, among: [Idea], ...textarea) {
  live offered = ideas.matching(@text.text(), among)
  live list = combobox.choices(@offered, on.pick: editing.enter(edit @text, value.text))

  <textarea
    rows="1"
    required
    value={edit @text}
    aria-autocomplete="list"
    aria-controls={@list.id}
    aria-activedescendant={@list.active_id}
    on.input={@list.start_over()}
    on.keydown={if not @list.press(event) and event.key == "Enter" { event.prevent_default() }}
    on.blur={@list.close()}
    ...
  ></textarea>
  <combobox.Listbox list={@list}>
    view row(idea) { "{idea.emoji} {idea.text}" }
  </combobox.Listbox>
}
