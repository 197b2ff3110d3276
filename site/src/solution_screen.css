.chapter-picker { display: flex; flex-wrap: wrap; gap: .35rem }
.chapter-picker .choice { align-items: center; justify-content: center; width: 2.4rem; height: 2.4rem; padding: 0 }
