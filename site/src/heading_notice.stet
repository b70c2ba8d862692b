// Says which row the last paste left out as a heading.
import icons { Icon }
import router
import ../../src/setup { Heading }

// This isn't the screen's own var, since the screen starts over when its exercise is opened.
var left_out: (Text, Heading)? = none  // with its exercise's id

task forget_on_leaving {
  restart on router.segments()

  @left_out = none
}

pub fn note_paste(id: Text, heading: Heading?) { @left_out = heading.map(it => (id, it)) }

pub view HeadingNotice(id: Text) {
  if @left_out is some((pasted_in, heading)) and pasted_in == id {
    <div class="alert warning left-out" role="alert">
      <p>
        "The first row was left out as a heading. It begins with “{heading.first}” and “{heading.second}”."
      </p>
      <button class="ghost icon small" aria-label="Dismiss" on.click={@left_out = none}>
        <Icon name={icons.x}/>
      </button>
    </div>
  }
}
