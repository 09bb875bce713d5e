// The builders of a project, once they've been checked. Elsewhere each is known by its index.
import ./declared { Project }
import ./image { check_image, is_same_image }
import ./problem { Place, Problem }
import ./words { check_command, check_name }

// Only the main builder has no name.
pub data Builder { name: Text?, image: Text, setup: List<Text> }

pub const main_builder = 0

// Returns the main builder, and then the others as they're declared.
pub fn read_builders(project: Project) -> List<Builder> fails Problem {
  claim if succeeds { are_builders_of(result, project) }

  check_image(:project, project.build_image)
  check_command(:project, project.build_setup)

  var builders: List<Builder> = [
    Builder { name: none, image: project.build_image, setup: project.build_setup },
  ]
  for builder in project.builders {
    place = Place.builder(builder.name)
    check_name(place, builder.name)
    if builders.any(earlier => earlier.name == builder.name) {
      fail Problem { place, reason: :repeated_name }
    }

    check_image(place, builder.image)
    check_command(place, builder.setup)
    builders.push(Builder { name: builder.name, image: builder.image, setup: builder.setup })
  }

  builders
}

// `place` is the part of the project that asks for it.
pub fn find_builder(place: Place, builders: [Builder], name: Str) -> Int fails Problem {
  claim if succeeds {
    0 <= result < builders.size and builders[result].name == name
  }

  builders.find_where(builder => builder.name == name)
    else fail Problem { place, reason: :unknown_builder(name) }
}

// Whether the builder starts with just what this image has.
pub fn Builder.starts_as(self, image: Str) -> Bool {
  @setup.is_empty() and is_same_image(@image, image)
}

pub spec fn are_builders_of(builders: [Builder], project: Project) -> Bool {
  builders.size == project.builders.size + 1
    and builders[main_builder]
      == Builder { name: none, image: project.build_image, setup: project.build_setup }
    and every at, own in project.builders {
      builders[at + 1] == Builder { name: own.name, image: own.image, setup: own.setup }
    }
}
