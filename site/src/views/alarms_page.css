.alarm-rate { max-width: 300px; margin-block: 4px }
input { width: 100%; text-align: end }
.message { width: 100%; text-align: start }
