// The grid of dishes and guest groups. Each course has a row, with its dishes under it.
import fields
import extra/data_table { Column }
import ../parts/tables
import ../party
import ../rules/plan { Appetite, Course, Dish, Group, Helpings }
import ../rules/servings
import ./grid_names { CourseName, DishName, RemoveCourse, RemoveDish }

// A course's own row has no `dish_id`.
pub data GridRow { name: Text, course_id: Int, dish_id: Int? = none }
pub GridRow is fields.Fields

fn rows_of(course: Course) -> List<GridRow> {
  var rows =
    course.dishes.map(dish => GridRow { name: dish.name, course_id: course.id, dish_id: dish.id })
  rows.insert(0, GridRow { name: course.name, course_id: course.id })
  rows
}

fn GridRow.id(self) -> Text {
  if @dish_id is some(dish_id) { "{@course_id}-{dish_id}" } else { "{@course_id}" }
}

fn field_of(group: Group) -> Text { "group-{group.id}" }

fn columns_for(groups: [Group]) -> List<Column> {
  var columns: List<Column> = [data_table.column("name", "Course and dish", sortable: false)]
  for group in groups {
    columns.push(data_table.column(field_of(group), group.name, has_data: false))
  }

  columns.push(data_table.column("total", "Servings", numeric: true, has_data: false))
  columns.push(data_table.actions_column("Remove"))
  columns
}

pub view Grid() {
  live rows = party.plan.courses.flat_map(rows_of)
  live table =
    data_table.table(@rows, row => row.id(), columns_for(party.plan.groups), tables.all_rows)

  <data_table.Table
    table={@table}
    label="Appetites"
    class="appetites ledger pin-first"
    cards={false}
    empty="There are no courses yet."
  >
    view row(index, row) {
      <data_table.TableRow
        table={@table}
        index={index}
        row={row}
        cell={Cell}
        data-kind={if row.record.dish_id is none { "course" } else { "dish" }}
      />
    }
  </data_table.Table>
}

view Cell(row: GridRow, field: Text) {
  course = party.plan.course(row.course_id) else return
  group = party.plan.groups.first_where(it => field_of(it) == field)

  if course.dishes.find_where(it => it.id == row.dish_id) is some(at) {
    row_key = party.key_of(:dish(course.dishes[at].id))
    if group is some(guests) {
      <AppetiteCell
        key={(row_key, party.key_of(:group(guests.id)))}
        course={course}
        at={at}
        group={guests}
      />
    }
    if field == "name" { <DishName key={row_key} dish={course.dishes[at]}/> }
    if field == "actions" { <RemoveDish key={row_key} dish={course.dishes[at]}/> }
    if field == "total" { <DishTotal course={course} at={at}/> }
  } else {
    row_key = party.key_of(:course(course.id))
    if group is some(guests) {
      <HelpingsCell
        key={(row_key, party.key_of(:group(guests.id)))}
        course={course}
        group={guests}
      />
    }
    if field == "name" { <CourseName key={row_key} course={course}/> }
    if field == "actions" { <RemoveCourse key={row_key} course={course}/> }
    if field == "total" { <CourseTotal course={course}/> }
  }
}

view HelpingsCell(course: Course, group: Group) {
  fn set_helpings(helpings: Helpings) {
    party.change([:helpings(course.id, group.id)], it => {
      if edit it.course(course.id) is some(found) { found.helpings[group.id] = helpings }
    })
  }

  <div class="cell">
    <span class="input helpings">
      <input
        inputmode="decimal"
        aria-label="{course.name} per guest for {group.name}"
        value={course.helpings_for(group)}
        on.change={set_helpings(value)}
      />
      <span class="each">"each"</span>
    </span>
    <b class="planned">{servings.planned(course, group).with_commas()}</b>
  </div>
}

view CourseTotal(course: Course) {
  totals = servings.dish_totals(course, party.plan.groups)

  <div class="total">
    <div class="bar" aria-hidden="true">
      for at, dish in course.dishes if totals[at] > 0 {
        <span class="dish-{dish.color()}" style.flex-grow={totals[at]}></span>
      }
    </div>
    <b class="course-total">
      {party.plan.groups.sum(group => servings.planned(course, group)).with_commas()}
    </b>
  </div>
}

view AppetiteCell(course: Course, at: Size, group: Group) {
  fn set_appetite(dish_id: Int, score: Appetite) {
    party.change([:appetite(dish_id, group.id)], it => {
      if edit it.dish(dish_id) is some(found) { found.appetites[group.id] = score }
    })
  }

  dish = course.dishes.get(at) else return
  appetite = dish.appetite_of(group)

  <div
    class="cell dish-{dish.color()}"
    style.--appetite={if dish.is_served { appetite } else { 0 }}
  >
    <input
      class="appetite"
      type="number"
      min="0"
      max="10"
      aria-label="Appetite of {group.name} for {dish.name}"
      value={appetite}
      on.change={set_appetite(dish.id, value)}
    />
    <span class="share muted">
      if dish.is_served { {servings.group_shares(course, group)[at].with_commas()} } else { "–" }
    </span>
  </div>
}

view DishTotal(course: Course, at: Size) {
  dish = course.dishes.get(at) else return
  totals = servings.dish_totals(course, party.plan.groups)

  <div class="total">
    <div class="bar thin" aria-hidden="true">
      <span class="gap" style.flex-grow={totals[..at].sum()}></span>
      <span class="dish-{dish.color()}" style.flex-grow={totals[at]}></span>
      <span class="gap" style.flex-grow={totals[at + 1..].sum()}></span>
    </div>
    <span class="dish-total">
      if dish.is_served { {totals[at].with_commas()} } else { "–" }
    </span>
  </div>
}
