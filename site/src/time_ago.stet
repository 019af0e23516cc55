// How long ago something happened, in words that can end a sentence such as "bo took it".
import locale
import widgets/relative_time { RelativeTime }

// Stet's widget says "now" for the first minute, and on a device whose clock is behind.
pub view TimeAgo(at: Moment) {
  var now = Clock.now()

  task wait_out_the_minute {
    restart on at

    @now = Clock.now()
    while @now < at + 1m {
      await sleep(at + 1m - @now)
      @now = Clock.now()
    }
  }

  if @now < at + 1m {
    <time datetime="{at}" title={locale.date_time(at)}>"just now"</time>
  } else {
    <RelativeTime at={at} is_past={true}/>
  }
}
