// A screen draws its last result for as long as the server is out of reach, and her clearance may
// have been withdrawn since. So it says that she's cleared only while the server keeps saying so.
import tab
import ../../src/plant { Job }
import ../../src/work

pub type Certainty = checking | confirmed | unconfirmed

// A reply may be `patience` old, and then stands for a pause and one more try. That's 40 seconds,
// which is within the minute that she's promised.
const patience = 15s
const pause = 10s

// How sure the page is of her clearance. A job that isn't cleared is never in doubt.
pub helper confirmation(plant_id: Text, job: Job) {
  // A clearance that comes while she watches is news. One that's there from the start may be an old
  // result that Back has drawn.
  var heard: Certainty = if job.stage is :cleared { :checking } else { :confirmed }
  pub live certainty: Certainty = if job.stage is :cleared { @heard } else { :confirmed }

  // A phone stops a page's timers while it's put away.
  task doubt {
    restart on tab.visible, tab.online

    if job.stage is not :cleared { return }
    if @heard is :confirmed { @heard = :checking }
    if not tab.online { @heard = :unconfirmed }
  }

  task keep_asking {
    restart on job, tab.visible, tab.online

    if job.stage is not :cleared {
      @heard = :confirmed
      return
    }

    loop {
      is_confirmed = await is_still_hers(plant_id, job)
      @heard = if is_confirmed { :confirmed } else { :unconfirmed }
      await sleep(if is_confirmed { pause } else { 2s })
    }
  }
}

// It isn't enough that the server answers, since the screen may not have caught up yet.
fn is_still_hers(plant_id: Str, job: Job) -> Bool {
  await race(
    () => {
      latest = await Server.work.my_job(plant_id) catch _ { return false }

      // Her test may lapse under her, which withdraws nothing.
      Job { ..latest.job, reading: job.reading, found_welds: job.found_welds } == job
    },
    () => {
      await sleep(patience)
      false
    },
  )
}
