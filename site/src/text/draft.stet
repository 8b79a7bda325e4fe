// A pair that hasn't been recorded yet.
import json { Json }
import ../rules/pair { Build }

// What has been typed so far for the pair at `position`.
pub data Draft is Json { position: Int, old_text: Text = "", new_text: Text = "" }

pub fn Draft.text_for(self, build: Build) -> Text {
  if build == :old_build { @old_text } else { @new_text }
}

pub fn Draft.with_text(self, build: Build, text: Str) -> Draft {
  if build == :old_build {
    Draft { ..self, old_text: text }
  } else {
    Draft { ..self, new_text: text }
  }
}

pub fn Draft.typed_builds(self) -> List<Build> {
  Build.all.filter(build => not @text_for(build).is_blank())
}
