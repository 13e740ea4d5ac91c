// The typical day: how long each activity lasts, and what's awake in it.
import fields
import icons { Icon }
import extra/data_table { Query }
import ../draws { DrawInput }
import ../inputs { NameInput, NumberInput, turn_down }
import ../figures
import ../rules/edits
import ../rules/parts { Id }
import ../rules/phone { max_activities, max_components }
import ../workbench

data Row { id: Id, name: Text }
Row is fields.Fields

pub view Schedule() {
  <section class="sheet" id="schedule">
    <header>
      <h2>"A typical day"</h2>
      <p class="hint">
        "Say how long each activity lasts, and tick what's awake in it. On days like this, the battery's life is "
        <b>{figures.life(workbench.day.life())}</b>
        "."
      </p>
    </header>
    <ul class="activities">
      for index, activity in workbench.phone.activities key activity.id {
        <ActivityCard index={index}/>
      }
      <li class="add">
        <button
          disabled={workbench.phone.activities.size == max_activities}
          on.click={workbench.set_phone(edits.with_activity(workbench.phone))}
        >
          <Icon name={icons.plus}/>"Add an activity"
        </button>
      </li>
    </ul>
    <Draws/>
  </section>
}

fn set_minutes(index: Size, minutes: Int) {
  most = edits.most_minutes(workbench.phone, index)
  if minutes > most {
    return turn_down("The day has room for {most} min of {workbench.phone.activities[index].name}.")
  }

  workbench.set_phone(edits.with_minutes(workbench.phone, index, minutes))
}

view ActivityCard(index: Size) {
  activity = workbench.phone.activities.get(index) else return

  <li>
    <NameInput
      aria-label="Name of activity {index + 1}"
      name={activity.name}
      on.rename={workbench.change(design => design.activities[index].name = value)}
    />
    if index == 0 {
      <p class="rest">
        <b>{figures.duration(activity.minutes)}</b><small>"The rest of the day"</small>
      </p>
    } else {
      <button
        class="ghost icon small"
        aria-label="Remove {activity.name}"
        on.click={workbench.set_phone(edits.without_activity(workbench.phone, index))}
      >
        <Icon name={icons.x}/>
      </button>
      <div class="length">
        <NumberInput
          name="Time in {activity.name}"
          quantity={:minutes}
          amount={activity.minutes}
          on.change={set_minutes(index, value)}
        />
      </div>
    }
  </li>
}

fn column_name(activity: Id) -> Text { "activity-{activity}" }

view Draws() {
  var query = Query { page_size: max_components }
  live rows = workbench.phone.components.map(it => Row { id: it.id, name: it.name })
  live columns = [data_table.column("name", "Component")].list() + workbench.phone.activities.map(
    it => data_table.column(column_name(it.id), it.name, has_data: false)
  )
  live table =
    data_table.table(@rows, row => "{row.id}", @columns, @query, on.query: @query = value)

  <data_table.Table
    table={@table}
    label="What is awake"
    empty="Add a component to fill this in."
    class="pin-first"
    cards={false}
  >
    view cell(row, field) {
      if workbench.phone.activities.find_where(it => column_name(it.id) == field)
          is some(activity) {
        component = workbench.phone.components.find_where(it => it.id == row.id) else return
        <DrawInput component={component} activity={activity}/>
      } else {
        "{row.name}"
      }
    }
  </data_table.Table>
}
