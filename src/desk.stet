// Carries out the operators' orders one at a time, and saves each before it takes effect.
import semaphore { Semaphore }
import shared_state
import ./clerk
import ./orders { Order }
import ./orders_file { Book }
import ./state { Books, Shared, State }

// It's held from working out what to save until the order has taken effect, so that the file and
// the panels get the orders in the same sequence.
pub shared port Turn = Semaphore

// `at_start` is kept for the measurements that the config doesn't list.
pub data Desk { at_start: Book }

pub data NotSaved {}

pub fn Desk.carry_out(self, measurement: Str, order: Order) {
  // A shutdown mustn't stop it between the file and the panel.
  semaphore.with_permit(Turn, () => as_cleanup(() => @save_and_obey(measurement, order)))
}

fn Desk.save_and_obey(self, measurement: Str, order: Order) {
  // An order takes effect only once it's saved, unless it's a restore that changes nothing saved.
  claim before obey(_, _) {
    last State.books_around returned books
      and ((order is :restore(_) and books.after == books.before)
        or any clerk.save(book) returned true { book == books.after })
  }

  claim if succeeds { obey(measurement, order) returned _ }

  Books { before, after } = shared_state.read(
    Shared,
    state => state.books_around(@at_start, measurement, order, Clock.monotonic()),
  )

  // The operator can end a freeze, or being stray, even while the disk is broken.
  if order is :restore(_) and after == before { return obey(measurement, order) }

  if not clerk.save(after) {
    clerk.put_back(before)
    fail NotSaved {}
  }

  // Its sensor may have been forgotten during the save.
  obey(measurement, order) catch e {
    clerk.put_back(before)
    fail e
  }
}

fn obey(measurement: Str, order: Order) {
  shared_state.change(
    Shared,
    (state, tx) => state.obey(edit tx, measurement, order, Clock.monotonic()),
  )
}
