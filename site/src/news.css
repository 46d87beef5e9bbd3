.news {
  margin: 0;
  padding: 8px 16px;
  color: var(--paper);
  font-size: 15px;
  line-height: 1.3;
  text-align: center;
}

/* A device that can hover may have a touch screen or a pen as well. */
.touch-only { display: none; }
.touched { display: inline; }

@media (hover: none) {
  .touch-only { display: inline; }
}

/* Where the news may wrap, its height is fixed, so that the picture doesn't move under the aim. */
@media (max-width: 1000px), (orientation: portrait) {
  .news { align-content: center; height: 54px; padding: 0 10px; }
}

@media (max-width: 700px), (max-height: 520px), (orientation: portrait) and (max-width: 860px) and (max-height: 1000px) {
  .news { font-size: 13px; line-height: 1.25; }

  /* Beside Go back, a preview's news may need four lines. */
  .news:has(.sr-only):not(:last-child) { font-size: 11px; line-height: 1.15; }
}

/* Only here is the news sure to fit on two lines. */
@media (min-width: 780px) and (max-height: 520px) {
  .news { align-content: center; height: 38px; padding: 0 10px; }
}
