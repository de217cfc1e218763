/* In a short window only the logbook scrolls, or Back could end up 200 nights above her. */
.logbook { max-height: calc(100dvh - 44px); overscroll-behavior: contain }
