// All that's on the canvas.
import browser
import ../rules/journey { Journey }
import ./aqueduct
import ./backdrop
import ./camera { Camera, rail_level }
import ./rolling_stock
import ./shapes { Pen }
import ./stations
import ./theme { Theme }

pub fn draw(pen: Pen, journey: Journey, camera: Camera, theme: Theme, seconds: F64) {
  backdrop.draw(pen, camera, theme, seconds)

  pen.save()
  pen.translate(camera.width / 2.0, camera.height * rail_level)
  pen.scale(camera.scale, camera.scale)
  pen.translate(-camera.x, -camera.y)
  stations.draw(pen, camera, journey, seconds)
  aqueduct.draw(pen, camera, theme, journey.line.track)
  stations.draw_edges(pen, journey)
  rolling_stock.draw(pen, journey, journey.train.cars.map(_ => 0.0))
  stations.mark_wanted_wagon(pen, journey, seconds)
  pen.restore()
}
