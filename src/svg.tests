import ./geometry { Point }
import ./sheet { Paper }

test "a sheet is written at its true size, with its names escaped" {
  sheet = Sheet {
    title: "M&S <map>",
    page: Paper.letter.page(:portrait),
    strokes: [
      Stroke.between(:outline(0), 200, 300, 400, 300),
      Stroke.between(:texture_dot, 250, 400, 250, 400),
    ],
    writing: [Writing { corner: Point { x: 100, y: 100 }, cells: [3], text: "b", is_label: true }],
  }

  expect render(sheet) == """
    <svg xmlns="http://www.w3.org/2000/svg" width="215.9mm" height="279.4mm" viewBox="0 0 2159 2794" role="img">
    <title>M&amp;S &lt;map&gt;</title>
    <rect width="2159" height="2794" fill="white"/>
    <g stroke="black" stroke-linecap="round">
    <line class='outline place-1' x1='200' y1='300' x2='400' y2='300' stroke-width='10'/>
    <circle class='texture' cx='250' cy='400' r='10' stroke='none'/>
    </g>
    <g class='braille label'><title>b</title><circle cx='107' cy='107' r='7'/><circle cx='107' cy='132' r='7'/></g>
    </svg>

    """
}
