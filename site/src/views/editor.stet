// The table of times, with its tools.
import icons { Icon }
import widgets/menus
import ../desk
import ../picking
import ../rules/board { Side }
import ../rules/examples { Example }
import ../rules/spreadsheet/writing { write_board }
import ../words/comparison { score_text }
import ./combine_dialog { CombineDialog }
import ./copying
import ./mark { Mark }
import ./paste_dialog { PasteDialog }
import ./times_table { Mode, TimesTable, focus_name }

pub view Editor() {
  var mode = Mode.typing
  var pasted: Text? = none
  var is_combining = false
  live blanks = desk.board.cells.sum(row => row.count(cell => cell.is_blank()))

  // Several cells won't fit in one field, so they go to the dialog instead. Blank cells at the
  // start count, since what follows them belongs to someone else.
  fn catch_table(paste: TextEvent) {
    if not paste.text.trim_end().bytes.any(byte => byte is '\t' | '\n') { return }
    paste.prevent_default()
    @pasted = paste.text
  }

  if @pasted is some(pasted) { <PasteDialog pasted={pasted} on.close={@pasted = none}/> }
  if @is_combining {
    <CombineDialog on.combine={show_combined(value)} on.close={@is_combining = false}/>
  }
  <Toolbar mode={edit @mode} on.ask_to_paste={@pasted = ""}/>
  <div class="panel">
    <div class="scroller" on.paste={catch_table(event)}>
      <TimesTable mode={@mode}/>
    </div>
    if @blanks > 0 {
      <p class="muted">
        "{@blanks.with_noun("cell is", "cells are")} blank. A blank counts as crossed out until it has a time."
      </p>
    }
    <div class="row foot">
      for side in Side.all {
        <button id="add-{side.noun}" class="small" on.click={add(side)}>
          <Icon name={icons.plus}/>"Add {side.noun}"
        </button>
      }
      <button class="small" disabled={desk.board.orders.size == 1} on.click={@is_combining = true}>
        <Icon name={icons.merge}/>"Combine orders"
      </button>
      <div class="scores" role="status">
        <p id="summary"><b>"Best plan: "</b>{score_text(desk.times, desk.best.plan)}</p>
        if desk.real is some(real) {
          <p id="real-summary"><Mark/><b>"Real dispatch: "</b>{score_text(desk.times, real)}</p>
        }
      </div>
    </div>
  </div>
}

view Toolbar(edit mode: Mode, on.ask_to_paste) {
  <div id="toolbar">
    <div class="segmented" role="group" aria-label="What a click on a cell does">
      <button aria-pressed={@mode == :typing} on.click={@mode = :typing}>
        <Icon name={icons.pencil}/>"Type minutes"
      </button>
      <button aria-pressed={@mode == :crossing} on.click={@mode = :crossing}>
        <Icon name={icons.x}/>"Cross out"
      </button>
      <button aria-pressed={@mode == :marking} on.click={@mode = :marking}>
        <Icon name={icons.star}/>"Mark sent"
      </button>
    </div>
    <div class="tools">
      <button
        class="ghost"
        disabled={desk.real is none}
        on.click={desk.change(board => board.clear_marks())}
      >
        <Icon name={icons.star_off}/>"Clear marks"
      </button>
      <button
        class="icon ghost end"
        aria-label="Undo"
        data-tip="Undo"
        disabled={not desk.can_undo}
        on.click={desk.undo_change()}
      >
        <Icon name={icons.undo_2}/>
      </button>
      <button
        class="icon ghost"
        aria-label="Redo"
        data-tip="Redo"
        disabled={not desk.can_redo}
        on.click={desk.redo_change()}
      >
        <Icon name={icons.redo_2}/>
      </button>
    </div>
    <div class="tools transfers">
      <button class="ghost" on.click={on.ask_to_paste()}>
        <Icon name={icons.clipboard_paste}/>"Paste"
      </button>
      <button class="ghost" on.click={copying.copy_text("table", write_board(desk.board))}>
        <Icon name={icons.clipboard}/>"Copy table"
      </button>
      <ExampleMenu/>
    </div>
  </div>
}

fn add(side: Side) {
  if desk.change(board => board.add(side)) { focus_name(side, desk.board.names(side).size - 1) }
}

fn show_combined(name: Str) {
  picking.pick(name)

  // The dialog can't give the focus back to its button, once that's disabled.
  if desk.board.orders.size == 1 { Window.focus("add-order") }
}

view ExampleMenu() {
  <menus.Menu class="ghost">
    view label() { "Examples"<Icon name={icons.chevron_down}/> }
    for example in Example.all {
      <menus.MenuItem aria-label={example.title} on.click={desk.open(example.board())}>
        <span class="example">{example.title}<small class="muted">{example.lesson}</small></span>
      </menus.MenuItem>
    }
  </menus.Menu>
}
