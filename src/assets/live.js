// Adds each new rollback to the top of the dashboard's table.
const status = document.getElementById("live");
const rows = document.querySelector("tbody");
const stream = new URL(status.dataset.stream, location.href);

function showStatus(text, className) {
  status.textContent = text;
  status.className = className;
}

function connect() {
  const source = new EventSource(stream);
  source.onopen = () => showStatus("Live: new rollbacks appear as they arrive.", "quiet");

  source.addEventListener("rollback", (event) => {
    stream.searchParams.set("after", event.lastEventId);
    rows.insertAdjacentHTML("afterbegin", event.data); // The server has escaped it.
    rows.firstElementChild.className = "new";
    document.querySelector(".empty")?.remove();
  });

  // EventSource gives up for good after an error response, such as a proxy's during a restart.
  source.onerror = () => {
    showStatus("Not connected, so rollbacks may be missing. If this lasts, reload the page.", "bad");
    source.close();
    setTimeout(connect, 3000);
  };
}

connect();
