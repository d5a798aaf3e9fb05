// The buttons for whatever the viewer can do with a square.
import calls
import icons { Icon }
import widgets/dialog
import ../../src/squares
import ../../src/tiles { Tile }
import ./celebration
import ./layout { Field }
import ./limit_words

pub view MoveButtons(tile: Tile, is_parent: Bool, on.moved) {
  live decision = calls.deciding_on(tile.square)
  live chore = tile.square.chore
  live name: Text = tile.square.child?.name else ""
  live once_free = limit_words.once_free(tile.terms)
  var is_sending_back = false

  // A handler that waits goes on seeing the tile that it began with, so this tells it of a change.
  var latest_once_free = @once_free
  task keep_up {
    restart on @once_free

    @latest_once_free = @once_free
  }

  // Midnight may pass while the question is open, and it's then asked again with the new warning.
  fn agrees_to_free(
    question: Text,
    lead: Text,
    accept: Text,
    is_destructive: Bool = false,
  ) -> Bool {
    loop {
      told = copy @latest_once_free
      if not await dialog.confirm(
        question,
        lead + told,
        accept: accept,
        is_destructive: is_destructive,
      ) {
        return false
      }

      if told == @latest_once_free { return true }
    }
  }

  fn release() {
    question: Text = if is_parent {
      "Take “{@chore}” away from {@name}?"
    } else {
      "Give back “{@chore}”?"
    }

    if await agrees_to_free(question, "", "Yes, free it") {
      await Server.squares.release(@decision.seen)
      await on.moved()
    }
  }

  fn reopen() {
    lead: Text = "It will no longer count for {@name}. "
    if await agrees_to_free("Reopen “{@chore}”?", lead, "Yes, reopen it", is_destructive: true) {
      await Server.squares.reopen(@decision.seen)
      await on.moved()
    }
  }

  if tile.moves.is_empty() { return }
  if @is_sending_back and tile.moves.has(:send_back) {
    <form
      on.submit={
        await Server.squares.send_back(@decision.seen, form)
        await on.moved()
      }
    >
      <Field
        label="What's left to do?"
        name="note"
        placeholder="Nearly! Look under the bed."
        autocomplete="off"
        autofocus
      />
      <div class="row">
        <button class="primary">"Send to {@name}"</button>
        <button type="button" class="ghost" on.click={@is_sending_back = false}>"Cancel"</button>
      </div>
    </form>
    return
  }

  <div class="row moves">
    if tile.moves.has(:claim) {
      <button
        class="primary"
        on.click={
          await Server.squares.claim(@decision.seen)
          await on.moved()
        }
      >
        <Icon name={icons.hand}/>"I'll do it!"
      </button>
    }
    if tile.moves.has(:mark_ready) {
      <button
        class="primary"
        on.click={
          await Server.squares.mark_ready(@decision.seen)
          await on.moved()
        }
      >
        <Icon name={icons.check}/>"It's ready!"
      </button>
    }
    if tile.moves.has(:approve) {
      <button
        class="primary"
        aria-label="Approve {@chore}"
        on.click={
          celebration.cheer(await Server.squares.approve(@decision.seen))
          await on.moved()
        }
      >
        <Icon name={icons.check}/>"Approve"
      </button>
    }
    if tile.moves.has(:send_back) {
      <button aria-label="Send back {@chore}" on.click={@is_sending_back = true}>
        "Send back"
      </button>
    }
    if tile.moves.has(:release) {
      <button class="ghost" on.click={await release()}>
        if is_parent { "Free it" } else { "Give it back" }
      </button>
    }
    if tile.moves.has(:reopen) {
      <button on.click={await reopen()}>"Reopen this square"</button>
    }
  </div>
}
