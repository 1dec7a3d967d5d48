// One product box in one language, as the rounds have shown it.
import bytes { Bytes }
import ./allowances
import ./edits { Edit, Shift }
import ./landmarks
import ./layers { Layer, first_amounts, first_figures }
import ./pieces { Piece }
import ./resizes
import ./tokens { Token }
import ./tracking { TrackedText }

part upgrade/old_editions

pub table Language | label: Str {
  de               | "DE"
  fr               | "FR"
  it               | "IT"
}

pub type Page = Int where it >= 1, "pages count from 1"

// What one proof shows of a box, and where.
pub data Appearance { text: Text, page: Page, position: Text = "" }

// A round in which the box changed or moved. It has no appearance if the box was removed.
pub data Version { round: Int, appearance: Appearance? }

pub type Approval = not_yet | given | lost(round: Int)

pub type Edition {
  pub readonly appearance: Appearance? = none,
  pub readonly page: Page? = none,  // A box that's removed stays on its last page's checklist.
  pub readonly versions: List<Version> = [],
  pub readonly approval: Approval = :not_yet,
  // It came after the first round, and nobody has approved that.
  pub readonly is_new: Bool = false,

  // These stay as they were if the box is removed, in case it comes back.
  pub readonly layers: [TrackedText; 6] = empty_layers(),
}
  // Only a round changes the text, and nothing else touches an approval except to give one.
  claim every method except [take_proof] {
    @appearance == old @appearance and @versions == old @versions
  }
  claim every method except [take_proof, approve] { @approval == old @approval }
  claim every method except [take_proof, upgrade_amounts] { show_the_same(old self, self) }

fn empty_layers() -> [TrackedText; 6] {
  [
    TrackedText(:wording, []),
    TrackedText(:prices, []),
    TrackedText(:figures(:percentage), []),
    TrackedText(:figures(:weight), []),
    TrackedText(:figures(:volume), []),
    TrackedText(:figures(:count), []),
  ]
}

test "each layer is kept at its own index" {
  for at, tracked in empty_layers() { expect tracked.layer.index() == at }
}

spec fn show_the_same(before: Edition, after: Edition) -> Bool {
  every at in 0..6 {
    after.layers[at].pieces.flat_map(piece => piece.shown)
      == before.layers[at].pieces.flat_map(piece => piece.shown)
  }
}

pub Edition is Bytes {
  version = 2
  fn upgrade(take old: EditionV1) -> Edition { old.upgraded() }
}

pub fn Edition.new() -> Edition { Edition {} }

pub fn Edition.text(self) -> Text? { @appearance?.text }

pub fn Edition.tracked(self, layer: Layer) -> read TrackedText { @layers[layer.index()] }

pub fn Edition.wording(self) -> read TrackedText { @layers[Layer.wording.index()] }

pub fn Edition.prices(self) -> read TrackedText { @layers[Layer.prices.index()] }

// The prices, and each kind of figure.
pub fn Edition.amount_lists(self) -> [TrackedText] { @layers[first_amounts..] }

pub fn Edition.figure_lists(self) -> [TrackedText] { @layers[first_figures..] }

// Which of its versions has the first or the last approved text.
pub fn Edition.approved_version(self) -> Size {
  at = @versions.find_last_where(
    version => version.appearance is not none and match @approval {
      :not_yet => false
      :given => true
      :lost(round) => version.round < round
    }
  )

  at else 0
}

// That text, and each one that a proof has shown since.
pub fn Edition.texts_since_approval(self) -> List<Text> {
  @versions[@approved_version()..].filter_map(version => version.appearance?.text)
}

pub fn Edition.approved_text(self) -> List<Token> { tokens.split(@texts_since_approval()[0]) }

// All of the text's figures, in its order.
pub fn Edition.figures(self) -> List<Token> {
  @wording().pieces.flat_map(piece => tokens.figures_in(piece.shown))
}

// The pieces of one kind of figure after another.
pub fn Edition.figure_pieces(self) -> List<Piece> {
  @figure_lists().flat_map(tracked => tracked.pieces)
}

// Returns the tokens that make up the figures in some of those pieces, by their place in the text.
pub fn Edition.figure_parts(self, is_chosen: fn(Piece) -> Bool) -> Map<Size, Token> {
  choices = @figure_lists().map(tracked => {
    tracked.pieces.flat_map(piece => List.filled(piece.shown.size, is_chosen(piece)))
  })

  var parts = Map<Size, Token>(), seen = [0; 4]
  if not choices.any(kind => kind.has(true)) { return parts }
  for position, token in @wording().text() {
    figure = token.figure else continue
    at = Int(figure.measure)
    if figure.part is :number { seen[at] += 1 }
    if choices[at][seen[at] - 1] { parts[position] = token }
  }

  parts
}

// An approval lasts exactly as long as the text stays the same, wherever the box is.
pub spec fn follows_approval_rule(before: Edition, after: Edition, shown: Appearance?) -> Bool {
  (after.approval is :given)
    == (before.approval is :given and shown?.text == before.appearance?.text)
}

// What was last approved. It has no text if that was the box's removal.
pub spec data Approved { text: Text? }

pub spec fn last_approved(edition: Edition) -> Approved? {
  match edition.approval {
    :not_yet => none
    :given => Approved { text: edition.appearance?.text }
    :lost(round) => Approved {
      text: edition.versions.last_where(version => version.round < round)?.appearance?.text,
    }
  }
}

pub spec fn is_back(edition: Edition) -> Bool {
  edition.approval is not :given
    and last_approved(edition) == Approved { text: edition.appearance?.text }
}

// Says whether its history ends with what it shows now, and names no round after this one.
pub spec fn is_recorded(edition: Edition, latest: Int) -> Bool {
  edition.versions.last()?.appearance == edition.appearance
    and (every version in edition.versions { version.round <= latest })
    and if edition.approval is :lost(round) { round <= latest }
}

pub fn Edition.take_proof(edit self, round: Int, appearance: Appearance?) {
  claim @appearance == appearance
  claim follows_approval_rule(old self, self, appearance)

  // However many rounds follow an approval, the history still says what it was given to.
  claim if is_recorded(old self, round - 1) {
    is_recorded(self, round) and last_approved(self) == last_approved(old self)
  }

  // No version is forgotten.
  claim @versions
    == old @versions
      + if appearance == old @appearance { [] } else { [Version { round, appearance }] }

  // The pieces that corrections are judged by make up the new text, its prices and its figures.
  claim if appearance is some(shown) and appearance != old @appearance {
    @wording().pieces.flat_map(piece => piece.shown) == tokens.split(shown.text)
      and @prices().pieces.flat_map(piece => piece.shown) == tokens.prices(tokens.split(shown.text))
      and every at in first_figures..6 {
        @layers[at].pieces.flat_map(piece => piece.shown)
          == (old @layers)[at].layer.of(tokens.split(shown.text))
      }
  }

  claim if appearance == old @appearance { show_the_same(old self, self) }

  if appearance == @appearance { return }
  is_arriving = @appearance is none and (@versions.is_empty() or @approval is :given)
  if is_arriving and round > 1 { @is_new = true }
  if appearance?.text != @text() and @approval is :given { @approval = :lost(round) }
  if appearance is some(shown) {
    text = tokens.split(shown.text)
    @layers[Layer.prices.index()].follow(tokens.prices(text))
    for edit listed in @layers[first_figures..] { listed.follow(listed.layer.of(text)) }

    // The wording comes last, since the lists say which amounts it may lose.
    @layers[Layer.wording.index()].follow(text, resizes.deletions(self))
    @find_strays()
    if @versions.is_empty() { @settle() }
    @page = shown.page
  }

  @versions.push(Version { round, appearance })
  @appearance = appearance
}

fn Edition.find_strays(edit self) {
  for at in first_amounts..@layers.size {
    @layers[at].set_strays(landmarks.find_strays(@layers[at], self))
  }
}

// Approves the text as it stands, or the removal of a box that's gone.
pub fn Edition.approve(edit self) {
  @approval = :given
  @is_new = false
  if @appearance is not none { @settle() }
  @note_sites()
}

// Says whether it has lost its approval, and is now just as it was before that, or gone again.
pub fn Edition.is_back_as_approved(self) -> Bool {
  claim result == is_back(self)

  @approval is :lost(round)
    and @versions.last_where(version => version.round < round)?.appearance?.text == @text()
}

// Later proofs are checked against the text that a reviewer last approved or asked about.
fn Edition.note_sites(edit self) {
  latest = @versions.find_last_where(version => version.appearance is not none) else return
  for edit listed in @layers[first_amounts..] { listed.note_sites(latest) }
}

fn Edition.settle(edit self) {
  for edit tracked in @layers { tracked.settle() }
}

pub fn Edition.add_mark(edit self, layer: Layer, number: Int, change: Edit) {
  deleted = if layer is :wording { resizes.deletions(self) } else { allowances.nothing }
  @layers[layer.index()].add_mark(number, change, deleted)
  @note_sites()
}

pub fn Edition.supersede(edit self, number: Int) {
  for edit tracked in @layers { tracked.supersede(number) }
}

pub fn Edition.withdraw(edit self, number: Int) {
  for edit tracked in @layers { tracked.withdraw(number) }
}

// The corrections that are only watched for errors, where the latest round shows one.
pub fn Edition.relapses(self) -> List<Int> {
  if @appearance is none { [] } else { @layers.flat_map(tracked => tracked.relapses()) }
}

pub fn Edition.activate(edit self, numbers: [Int]) {
  for edit tracked in @layers { tracked.activate(numbers) }
}

// Follows a correction of amounts at these edits' places from now on.
pub fn Edition.move_marks(edit self, layer: Layer, number: Int, parts: [Edit]) {
  require layer is not :wording

  @layers[layer.index()].move_marks(number, parts)
  @note_sites()
}

// Only a correction of amounts has several places, of which a later one may take just some.
pub fn Edition.hand_over(edit self, layer: Layer, number: Int, heir: Int, changes: [Edit]) {
  if layer is not :wording { @layers[layer.index()].hand_over(number, heir, changes) }
}

pub fn Edition.shift_wording_marks(edit self, shifts: [Shift]) {
  @layers[Layer.wording.index()].shift_marks(shifts)
}

pub fn Edition.accept_wording(edit self, number: Int) {
  @layers[Layer.wording.index()].accept(number)
}
