// The player's one draft, and everything that changes it.
import storage
import ./rules/aim { Aim }
import ./rules/draft { Piece, first_draft }
import ./rules/faults { faults_of }

live saved = storage.slot("draft", first_draft)
pub live draft = @saved.value
pub live round = @draft.design.trial()
pub live faults = faults_of(@draft.design)
pub live ticks = List.filled_by(@draft.throws.size, lunch => @draft.is_ticked(lunch))
pub live pieces = @draft.pieces()

// The position of the piece whose figures are on show. The last stands in for one that has gone.
var wanted = 0
pub live picked_index = min(@wanted, @pieces.size - 1)
pub live picked = @pieces[@picked_index]

pub fn pick(index: Int) { @wanted = index }

pub fn set_title(title: Str) { @saved.change(it => it.design.title = copy title) }
pub fn put(piece: Piece) { @saved.change(it => it.put(piece)) }
pub fn remove(piece: Piece) { @saved.change(it => it.remove(piece)) }

pub fn note_throw(lunch: Int, aim: Aim) { @saved.change(it => it.note_throw(lunch, aim)) }

pub fn add_lunch() {
  @saved.change(it => it.add_lunch())
  pick(@draft.design.lunches.size - 1)
}

pub fn add_tree() {
  @saved.change(it => it.add_tree())
  pick(@pieces.size - 1)
}

pub fn add_spoke() {
  @saved.change(it => it.add_spoke())
  pick(@pieces.size - 1)
}
