import icons { Icon }

// The star that shows who was really sent. In a cell, it sits in the corner.
pub view Mark(...span) {
  <span class="mark" role="img" aria-label="Really sent" ...><Icon name={icons.star}/></span>
}
