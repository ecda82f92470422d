// How long ago a request was made.
import locale
import widgets/relative_time { RelativeTime }

// RelativeTime's word for the first minute is "now", which reads as if they were asking still.
pub view AskedWhen(at: Moment) {
  var now = Clock.now()
  live is_recent = @now < at + 1m

  task follow_first_minute {
    run while @is_recent

    loop {
      await sleep(1s)
      @now = Clock.now()
    }
  }

  "Asked "
  if @is_recent {
    <time datetime="{at}" title={locale.date_time(at)}>"just now"</time>
  } else {
    <RelativeTime at={at} is_past={true}/>
  }
}
