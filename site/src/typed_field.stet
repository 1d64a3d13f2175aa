// A field that has no Save button. The page follows each key, so that leaving the field moves
// nothing from under the next tap.
//
// The entry is saved, as one step of Undo, at Enter, or when the field is left or taken off the
// page. If the plan is changed in some other way before that, `state.change` saves the entry first.
import ./cleanup
import ./state { Draft }

// `children` has an <input> that's tied to `entry`. While its text isn't valid, `entry` has what it
// had before the typing began. `draft` gives the change that an entry makes, and `shown` is what
// the plan then has.
pub view TypedField<T: Equal + Copy + Owned>(
  edit entry: T,
  draft: fn(T) -> Draft,
  shown: T,
  children: view(),
  ...span,
) {
  // The plan may trim or refuse an entry, and that mustn't change the text as it's being typed. A
  // drag does change it.
  task follow_the_plan {
    run while state.typed != draft(@entry) or state.is_dragging
    restart on shown

    @entry = shown
  }

  task keep_when_removed { await cleanup.when_stopped(() => state.keep_typed()) }

  <span
    on.input={state.show_typed(draft(@entry))}
    on.change={state.keep_typed()}
    on.focusout={state.keep_typed()}
    ...
  >
    children()
  </span>
}
