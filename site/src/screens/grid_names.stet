// The grid's cells for naming, adding and removing courses and dishes.
import ../parts/controls { RemoveButton }
import ../parts/naming { AddButton, NameField }
import ../party
import ../rules/edits
import ../rules/plan { Course, Dish }

live dish_names = party.plan.dishes().map(it => it.name)

pub view CourseName(course: Course) {
  <div class="name course">
    <NameField
      aria-label="Name of {course.name}"
      current={course.name}
      taken={party.plan.courses.map(it => it.name)}
      on.rename={party.change_course(course.id, it => it.name = copy value)}
    />
    <AddButton
      class="ghost small"
      aria-label="Add a dish to {course.name}"
      question="Add to {course.name}"
      example="Coconut rice"
      taken={@dish_names}
      on.add={party.change([:course(course.id)], it => edits.add_dish(edit it, course.id, value))}
    >
      <span class="wide-only">"Dish"</span>
    </AddButton>
  </div>
}

pub view DishName(dish: Dish) {
  <div class="name" class.muted={not dish.is_served}>
    <input
      type="checkbox"
      aria-label="Serve {dish.name}"
      checked={dish.is_served}
      on.change={party.change_dish(dish.id, it => it.is_served = checked)}
    />
    <NameField
      aria-label="Name of {dish.name}"
      current={dish.name}
      taken={@dish_names}
      on.rename={party.change_dish(dish.id, it => it.name = copy value)}
    />
  </div>
}

pub view RemoveCourse(course: Course) {
  <RemoveButton
    what={course.name}
    on.remove={party.remove(
      :whole_course(course.id),
      course.name,
      it => it.courses.retain(other => other.id != course.id),
    )}
  />
}

pub view RemoveDish(dish: Dish) {
  <RemoveButton
    what={dish.name}
    on.remove={party.remove(:dish(dish.id), dish.name, it => edits.remove_dish(edit it, dish.id))}
  />
}
