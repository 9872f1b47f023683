// The picture on the first screen: the sample's first fault and its best repair, as the page itself
// works them out.
import ../explain/offers_in_words { title }
import ../explain/scene
import ../sample/sample
import ../search/offers
import ./timeline { Lane }

pub view Teaser() {
  live job = sample.job()
  live index = @job.issues()[0].index
  live best = copy offers.offers(@job.subtitles, @index, @job.rules)[0]
  live axis = scene.axis(@job.subtitles, @index, [@best], @job.rules)

  <figure class="teaser">
    <p class="danger">"Too fast to read"</p>
    <Lane
      label="A subtitle that needs more time"
      blocks={scene.as_it_is(@job.subtitles, @index, @axis, @job.rules)}
      trouble={scene.trouble(@job.subtitles, @index, @job.rules)}
      axis={@axis}
      rules={@job.rules}
    />
    <p class="success">{title(@best, @job.subtitles, @index)}</p>
    <Lane
      label="The same subtitle, with time borrowed from the next"
      blocks={scene.after(@best.repair, @job.subtitles, @axis, @job.rules)}
      axis={@axis}
      rules={@job.rules}
    />
  </figure>
}
