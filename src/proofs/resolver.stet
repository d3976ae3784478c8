// Relates a walk that's under way to Linux's route.
part of resolver

spec fn is_name(name: [u8]) -> Bool { name.size > 0 and not name.has('/') }

// Whether the walk's folders are in the survey, each one inside the one before.
spec fn Walk.is_on(self, survey: Survey) -> Bool {
  survey.sights.get("/") == :found(@root)
    and @links_followed <= 40
    and (every name in @names_left { is_name(name) })
    and every at, folder in @below_root {
      survey.sights.get(folder.path) == :found(folder)
        and folder.path.size > 1
        and parent(folder.path) == if at == 0 { "/" } else { @below_root[at - 1].path }
    }
}

spec fn Walk.is_steering_on_record(self) -> Bool {
  if @steering is :past_strangers_link(_) { has_strangers_link(@crossings, @trust) }
}

spec fn Walk.links_left(self) -> Int { max(40 - @links_followed, 0) }

// The rest of Linux's route from where the walk is, unless it has come to an `end`.
spec fn Walk.route_ahead(self, disk: Survey, end: End?) -> Route {
  if end is some(last) { return Route { steps: [], target: target_of(last) } }
  route_from(disk, @folder().path, @names_left.reversed(), @links_left())
}

spec fn Walk.whole_route(self, disk: Survey, end: End?) -> Route {
  @route_ahead(disk, end).after(steps_of(@crossings))
}

proof fn parent_of_child(folder: [u8], name: [u8]) {
  require folder.size > 0, not name.has('/')
  claim parent(child(folder, name)) == folder
}
