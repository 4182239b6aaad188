# Notes

## Open questions
- **Which markup?** The spec speaks of tags and link addresses, so a page is read as HTML.
- **How much of a paragraph introduces a list?** All of it, since the "cannot" may be in any of its
  sentences. A long introduction can therefore crowd its items out of a small allowance.
- **Is the main heading repeated?** Yes. Every heading above a passage is kept, even an `<h1>` that
  a results page may also show, since it can be "Who cannot apply".
- **May a long sentence be shortened?** No, since the cut could drop a "not" or an "unless".
- **Does the title need an ellipsis for the page that it replaces?** It gets one only when the
  title itself is cut.

## Rules that must always hold
1. A list item never appears without its introduction, nor any passage without its headings.
2. The visible text, ellipses included, is never longer than the allowance.
3. Wherever text is left out of an excerpt there's an ellipsis, and what's shown is in page order.
4. Words inside tags or link addresses never count as matches.
5. If a matching passage fits, one is shown. If none does, the page's title is.
6. Nothing on a page can put its own markup or scripts into the excerpt.
