// The star image, as it would be seen through the mask.
import ../state/results
import ./photo { Photo }

pub view Eyepiece() {
  <div id="eyepiece">
    if results.latest is some(latest) {
      <Photo pixels={latest.studies[0].pixels} width={latest.order.width} label="The star image"/>
    }
  </div>
}
