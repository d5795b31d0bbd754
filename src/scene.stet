// Draws the job in front of its backdrop.
import extra/tui { Frame, Style }
import ./backdrop { Camera, column, sky }
import ./job { Job }

pub fn draw(edit frame: Frame, job: Job) {
  camera = Camera.on(job.tower, job.site.layout.scaffolder.lift, frame.rows)
  backdrop.draw(edit frame, camera, job.tower)

  style = Style { color: :numbered(231), background: sky, bold: true }
  frame.put(
    column(job.site.layout.scaffolder.bay) - 1,
    camera.row(job.site.layout.scaffolder.lift) - 1,
    "@",
    style,
  )
}
