// Writes the orders file on a core of its own, so that reports are read however slow the disk is.
// `cores.without_blocking` isn't enough: under the limits in package.stet, a rename still blocks.
import cores
import tasks
import server/mailbox { Mailbox }
import ./orders_file { Book }

// The reply says whether the job was done.
pub locked port Clerk = Mailbox<Job, Bool>

pub type Job = save(Book) | put_back(Book)

// Returns whether the book was saved. If it wasn't, the file may hold it all the same.
pub fn save(book: Book) -> Bool {
  claim if result { mailbox.call<Job, Bool>(_, :save(book), _) returned true }

  ask(:save(book))
}

pub fn put_back(book: Book) { _ = ask(:put_back(book)) }

// Even a shutdown waits for the answer, or an order could be refused and then saved after all.
fn ask(job: Job) -> Bool {
  tasks.uncanceled(forever, () => mailbox.call(Clerk, job)) catch _ { false }
}

// Runs until it's canceled. Only main's own task can call it.
pub fn serve(file: Path) {
  claim never uses Clerk except [answer_jobs]

  cores.each(2, core => if core == 1 { answer_jobs(file) })
}

// This is `mailbox.serve` written out, so that a claim can say which job each reply is for.
fn answer_jobs(file: Path) {
  // Rule 8: each job's reply is what came of carrying it out.
  claim before Clerk.reply(ticket, is_done) {
    last mailbox.receive<Job, Bool> returned some((asked, job))
      and asked == ticket
      and last carry_out(_, done) returned answer
      and identical(done, job)
      and answer == is_done
  }

  while mailbox.receive(Clerk) is some((ticket, job)) { Clerk.reply(ticket, carry_out(file, job)) }

  Clerk.close()
}

fn carry_out(file: Path, job: Job) -> Bool {
  claim if result and job is :save(book) {
    any orders_file.save(_, saved, durable) returned _ { durable and saved == book }
  }

  // Even this core is blocked as little as can be, since after a long pause on one, the runtime
  // opens files of its own on the others.
  cores.without_blocking(() => match job {
    :save(book) => orders_file.save(file, book)
    :put_back(book) => orders_file.put_back(file, book)
  }) catch e {
    Log.line("couldn't save an order: {e}")
    return false
  }

  true
}
