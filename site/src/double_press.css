/* The guard reaches behind the whole window, since a press in the margins would move the focus. */
div { isolation: isolate }
div::before { content: ""; position: fixed; inset: 0; z-index: -1 }
