// The tree of categories, and the schedules that each one has or inherits.
import ./calendar { Period }
import ./marks { Marks }
import ./matters { MatterKind, Phrase }
import ./names { Id, Problem }
import ./outline { Link }

pub data Category { id: Id, parent: Id? = none }

pub type Trigger =
  | created  // The record was created.
  // This happened to each matter of a kind that it's about.
  | event(kind: MatterKind, action: Phrase)

pub type Retention = permanent | after(Trigger, Period)

pub data Schedule { id: Id, category: Id, retention: Retention }

Trigger is Shown {
  fn text(self) -> Text {
    match self {
      :created => "created"
      :event(kind, action) => "{kind} {action}"
    }
  }
}

// Reads "created", or a kind of matter and an action, such as "contract ended".
pub fn Trigger.read(text: Str) -> Trigger? {
  phrase = try Phrase.read(text)
  if phrase.words == "created" { return :created }
  (kind, action) = phrase.words.cut(' ')
  :event(try MatterKind.of(try Phrase.read(kind)), try Phrase.read(try action))
}

pub type FilePlan {
  pub readonly schedules: List<Schedule>,
  pub readonly categories: List<Category>,  // A category's position here is its node.
  pub readonly nodes: Map<Id, Size>,
  pub readonly scheduled: Marks,  // The categories that have schedules of their own.
  own_schedules: List<List<Schedule>>,
}
  claim @own_schedules.size == @categories.size and @scheduled.is_marked.size == @categories.size
  claim every id, node in @nodes { node < @categories.size and @categories[node].id == id }
  claim every node, category in @categories { @nodes.get(category.id) == node }
  // Each category is below the parent that it names.
  claim every node, parent in @scheduled.tree.parents {
    if parent is some(above) {
      @categories[node].parent == @categories[above].id
    } else {
      @categories[node].parent is none
    }
  }
  claim every node, own in @own_schedules {
    @scheduled.is_marked[node] == (own.size > 0)
      and (every schedule in own {
        @schedules.has(schedule) and @nodes.get(schedule.category) == node
      })
  }
  claim every schedule in @schedules {
    @nodes.get(schedule.category) is some(node)
      and node < @own_schedules.size
      and @own_schedules[node].has(schedule)
  }

pub fn FilePlan.new(listed: [Category], take schedules: List<Schedule>) -> FilePlan fails Problem {
  claim if succeeds { result.schedules == old schedules }
  claim if succeeds {
    every category: Category { result.categories.has(category) == listed.has(category) }
  }

  tree = outline.arrange(:category, listed.map(each => Link { id: each.id, parent: each.parent }))
  categories = List.filled_by(tree.forest.size(), node => listed[tree.rows[node]])
  nodes = names.positions_of(:category, categories.map(category => category.id))
  _ = names.positions_of(:schedule, schedules.map(schedule => schedule.id))

  var own_schedules = List.filled(tree.forest.size(), List<Schedule>())
  for at, schedule in schedules {
    invariant every node, own in own_schedules {
      every placed in own { schedules.has(placed) and nodes.get(placed.category) == node }
    }

    invariant every done in schedules[..at] {
      nodes.get(done.category) is some(node)
        and node < own_schedules.size
        and own_schedules[node].has(done)
    }

    node = nodes.get(schedule.category) else fail Problem {
      subject: :schedule,
      id: schedule.id,
      fault: :unknown(:category, schedule.category),
    }

    own_schedules[node].push(schedule)
  }

  FilePlan {
    schedules,
    categories,
    nodes,
    scheduled: Marks.new(tree.forest, own_schedules.map(own => own.size > 0)),
    own_schedules,
  }
}

// Whether one category is the other, or is somewhere below it.
pub spec fn FilePlan.is_under(self, inner: Id, outer: Id) -> Bool {
  @nodes.get(inner) is some(below)
    and @nodes.get(outer) is some(above)
    and @scheduled.tree.is_within(below, above)
}

// A schedule governs its category and those below, until one has a schedule of its own.
pub spec fn FilePlan.governs(self, schedule: Schedule, category: Id) -> Bool {
  @schedules.has(schedule)
    and @is_under(category, schedule.category)
    and every other in @schedules {
      if @is_under(category, other.category) { @is_under(schedule.category, other.category) }
    }
}

pub fn FilePlan.node_of(self, category: Id) -> Size {
  claim @nodes.get(category) == result

  @nodes.get(category) else panic("a record's categories were checked")
}

pub fn FilePlan.schedules_for(self, category: Id) -> [Schedule] {
  claim every schedule: Schedule { result.has(schedule) == @governs(schedule, category) }

  owner = @scheduled.nearest(@node_of(category)) else return []
  @own_schedules[owner]
}
