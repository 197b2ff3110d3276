// Calls that name a chapter, a character or a false trail that has been removed.
import calls { Edit, ExportCall, Seen }
import server/scenarios { TestClient }
import ../share/solution { Plant }
import ../share/story { Profile }
import ./cast
import ./chapters
import ./fixture { six_chapter_book }
import ./main { play }
import ./solutions

with scenarios

// A refusal's message, and the field that it's given at.
fn refusal_of<T: Owned>(sender: TestClient, call: ExportCall<T>) -> (Text, Text?) {
  _ = sender.send(call) catch refusal { return (refusal.message, refusal.field) }
  panic("it wasn't refused")
}

test "a call from a screen that's out of date is told what has been removed" {
  play(() => {
    draft = six_chapter_book(reveal_chapter: 5)
    draft.lay_trail("Mrs Finch", [2])
    (id, ann, bo) = (draft.id, draft.author, draft.add_reader("bo"))
    (chapter, tom, trail) =
      (draft.chapter(1), draft.character("Tom Reed"), draft.solution().trails[0])
    (on_first, naming_tom) = (draft.reporting(1, "Mrs Finch"), draft.reporting(2, "Tom Reed"))
    revealing = draft.marking_culprit("Dr Lorne", reveal_chapter: 1)
    removing_chapter = Server.chapters.remove(id, Seen.of(chapter))
    removing_tom = Server.cast.remove(id, Seen.of(tom))
    removing_trail = Server.solutions.remove_trail(id, Seen.of(trail))
    for removal in [removing_chapter, removing_tom, removing_trail] { ann.send(removal) }

    unchanged = Edit.of(trail.plant, trail.plant)
    for refusal in [
      refusal_of(ann, Server.solutions.update_trail(id, trail.id, unchanged)),
      refusal_of(ann, removing_trail),
    ] {
      expect refusal == ("That false trail has been removed.", none)
    }

    for refusal in [
      refusal_of(ann, Server.chapters.retitle(id, chapter.id, Edit.of("", "Fog"))),
      refusal_of(ann, removing_chapter),
      refusal_of(ann, revealing),
      refusal_of(ann, Server.solutions.add_trail(id, Plant {
        ..trail.plant,
        chapters: [chapter.id],
      })),
      refusal_of(bo, on_first),
    ] {
      expect refusal == ("That chapter has been removed.", none)
    }

    expect refusal_of(ann, Server.cast.add(id, Profile { name: "Cook", enters: chapter.id }))
      == ("That chapter has been removed.", "enters")

    for refusal in [
      refusal_of(ann, Server.cast.update(id, tom.id, Edit.of(tom.profile, tom.profile))),
      refusal_of(ann, removing_tom),
      refusal_of(ann, Server.solutions.add_trail(id, Plant { ..trail.plant, suspect: tom.id })),
    ] {
      expect refusal == ("That character has been removed.", none)
    }

    expect refusal_of(bo, naming_tom)
      == ("That character isn't among this chapter's suspects.", none)
  })
}
