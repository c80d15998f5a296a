/* The width that a number may take. faces.css sets it for any number and for a gauge's scale, and
   motor_face.css for a motor's lines. As a length, it's worked out where it's set, and not again
   inside .full-size. */
@property --room { syntax: "<length>"; inherits: true; initial-value: 0px }

/* An unseen copy gives .full-size the width that the text has in this browser's font. */
.fitted {
  display: inline-grid;
  grid-template-columns: max-content;
  max-width: var(--room);
  line-height: 1;
  white-space: nowrap;
}
.fitted::before { content: attr(data-text); grid-area: 1 / 1; visibility: hidden }
.full-size { container-type: inline-size; grid-area: 1 / 1 }

/* tan(atan2(a, b)) is a / b, for browsers that can't divide one length by another. */
.digits { display: block; scale: min(1, tan(atan2(var(--room), 100cqw))); transform-origin: left }
